pub fn build_id(text: Str) -> BuildId { BuildId.read(text) else panic("not a build ID") }

test "an address reads back" (value: u64) {
  expect Address.read("{Address { value }}") == Address { value }
}

test "an address may use all 64 bits, in either case" {
  expect Address.read("0xFFFFffffFFFFffff") == Address { value: u64.max_value() }
  expect Address.read("0x00000000000000001f") == Address { value: 31 }
}

test "anything else isn't an address" {
  expect Address.read(each("", "0x", "1f40", "0x-1", "0xg", "0x10000000000000000")) is none
}

test "a build ID has one spelling" {
  expect build_id("AB12-CD34") == build_id("ab12cd34")
  expect "{build_id("AB12-CD34")}" == "ab12cd34"
}

test "text that can't identify a build is refused" {
  expect BuildId.read(each("", "-", "0000-0000", "../ab", "ab 12", "unknown")) is none
}
