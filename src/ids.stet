// The two kinds of hexadecimal text that both servers send: addresses and build IDs.

// An address in memory or in a library. It's sent as text, such as "0x1f40", because many JSON
// writers round a 64-bit number.
pub data Address { value: u64 }

pub Address is Shown {
  fn text(self) -> Text { "0x{@value.hex(1)}" }
}

pub Address is FromText {
  misfit = "must be a 64-bit address such as 0x1f40"

  fn read(text: Str) -> Address? {
    digits = try text.strip_prefix("0x")
    if digits.is_empty() { return none }

    var value: u64 = 0
    for digit in digits.bytes {
      value = try (try value.checked_mul(16)).checked_add(u64(try digit.to_digit(16)))
    }

    Address { value }
  }
}

// The ID that the linker gave to one exact build of one library. Tools differ in case and in
// dashes, so it's kept in one spelling.
pub type BuildId { digits: Text }

pub BuildId is Equal, Ordered

pub BuildId is Shown {
  fn text(self) -> Text { @digits }
}

pub BuildId is FromText {
  misfit = "must be a build ID in hexadecimal"

  fn read(text: Str) -> BuildId? {
    // No digit is lost, so two builds never come to share an ID.
    spec plain = text.replace("-", "").lower_ascii()
    claim if result is some(id) { id.digits == plain }
    claim (result is not none)
      == (plain.bytes.all(digit => digit is '0'..='9' | 'a'..='f')
        and plain.bytes.any(digit => digit != '0'))

    digits = text.replace("-", "").lower_ascii()
    if not digits.bytes.all(digit => digit is '0'..='9' | 'a'..='f') { return none }

    // Some tools write zeros for a library that has no ID, and many builds would share that.
    if digits.bytes.all(digit => digit == '0') { return none }
    BuildId { digits }
  }
}
