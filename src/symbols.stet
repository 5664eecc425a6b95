// A symbol table, which says what function each address belongs to in one exact build of a library.
import json { Json }
import ./ids { Address, BuildId }

// The code from `start` up to, but not including, `end` belongs to the function `name`. At depth 0
// that's a real function. At depth 1 it was inlined into the one at depth 0, and so on.
pub data Symbol is Json { name: Name, start: Address, end: Address, depth: Size = 0 }

type Name = Text where not it.is_empty(), "can't be empty"

pub fn Symbol.covers(self, address: u64) -> Bool { @start.value <= address < @end.value }

// `base` is the address that the linker gave to the library's first byte.
pub type Table {
  pub readonly build: BuildId,
  pub readonly base: u64,
  pub readonly symbols: List<Symbol>,
}
  // No address belongs to two functions at the same depth, and a binary search finds the one.
  claim is_in_order(@symbols)

spec fn is_in_order(symbols: [Symbol]) -> Bool {
  (every symbol in symbols { symbol.start.value < symbol.end.value })
    and every i in 0..symbols.size {
      every j in i + 1..symbols.size { comes_before(symbols[i], symbols[j]) }
    }
}

fn comes_before(first: Symbol, second: Symbol) -> Bool {
  first.depth < second.depth
    or (first.depth == second.depth and first.end.value <= second.start.value)
}

fn has_same_range(a: Symbol, b: Symbol) -> Bool {
  a.depth == b.depth and a.start == b.start and a.end == b.end
}

pub type BadRange = backward(Address) | overlapping(Address)

pub BadRange is Shown {
  fn text(self) -> Text {
    match self {
      :backward(start) => "the function at {start} ends before it starts"
      :overlapping(start) => "the function at {start} overlaps another"
    }
  }
}

// Says whether two symbols both claim an address at one depth, and differ in their ranges.
spec fn clash(a: Symbol, b: Symbol) -> Bool {
  a.depth == b.depth
    and max(a.start.value, b.start.value) < min(a.end.value, b.end.value)
    and (a.start != b.start or a.end != b.end)
}

// Says whether the symbols contradict neither themselves nor each other.
pub spec fn is_consistent(symbols: [Symbol]) -> Bool {
  every a in symbols {
    a.start.value <= a.end.value and every b in symbols { not clash(a, b) }
  }
}

// Says whether `kept` has this symbol's range, under its name or one that sorts before it.
spec fn has_range_of(kept: [Symbol], sent: Symbol) -> Bool {
  any symbol in kept {
    (symbol.depth, symbol.start, symbol.end) == (sent.depth, sent.start, sent.end)
      and symbol.name <= sent.name
  }
}

// Says whether the table has nothing but these symbols, and all of their code.
pub spec fn Table.is_made_of(self, sent: [Symbol]) -> Bool {
  (every symbol in @symbols { sent.has(symbol) })
    and every symbol in sent { symbol.start == symbol.end or has_range_of(@symbols, symbol) }
}

// The symbols may come in any order. A linker gives identical functions the same range, and then
// the first name in alphabetical order is kept, so that every build makes the same choice.
pub fn Table.new(build: BuildId, base: u64, take symbols: List<Symbol>) -> Table {
  claim if succeeds { result.build == build and result.base == base }
  claim if succeeds { result.is_made_of(old symbols) }
  claim succeeds == is_consistent(old symbols)

  symbols.sort_by(symbol => (symbol.depth, symbol.start.value, symbol.name[..]))
  var kept = List<Symbol>()
  for at, symbol in symbols {
    invariant is_in_order(kept)
    invariant every each in kept { symbols[..at].has(each) }
    invariant every each in symbols[..at] { each.start == each.end or has_range_of(kept, each) }

    if symbol.end.value < symbol.start.value { fail BadRange.backward(symbol.start) }
    if symbol.end == symbol.start { continue }  // A label, which holds no code.
    if kept.last() is some(last) {
      if has_same_range(last, symbol) { continue }
      if not comes_before(last, symbol) { fail BadRange.overlapping(symbol.start) }
    }

    kept.push(symbol)
  }

  Table { build, base, symbols: kept }
}

fn Table.symbol_at(self, depth: Size, address: u64) -> read Symbol? {
  claim if result is some(found) {
    @symbols.has(found) and found.depth == depth and found.covers(address)
  }

  claim every symbol in @symbols {
    if symbol.depth == depth and symbol.covers(address) { result == symbol }
  }

  at = @symbols.partition_point(symbol => {
    symbol.depth < depth or (symbol.depth == depth and symbol.end.value <= address)
  })

  symbol = try @symbols.get(at)
  if symbol.depth == depth and symbol.covers(address) { symbol } else { none }
}

// Says whether the table has this function at this depth, `offset` bytes into the library.
pub spec fn Table.lists(self, name: Str, depth: Int, offset: Int) -> Bool {
  any symbol in @symbols {
    symbol.name == name
      and symbol.depth == depth
      and symbol.start.value <= @base + offset < symbol.end.value
  }
}

// Says whether it has any function there.
pub spec fn Table.reaches(self, depth: Int, offset: Int) -> Bool {
  any symbol in @symbols {
    symbol.depth == depth and symbol.start.value <= @base + offset < symbol.end.value
  }
}

// Returns the function that's `offset` bytes into the library, and then each that was inlined
// there, from the outside in. An address between functions has none, and never gets the nearest.
pub fn Table.functions_at(self, offset: u64) -> List<Text> {
  claim every depth, name in result { @lists(name, depth, offset) }

  // It stops only where the table has nothing deeper.
  claim every symbol in @symbols {
    symbol.depth != result.size or not (symbol.start.value <= @base + offset < symbol.end.value)
  }

  address = @base.checked_add(offset) else return []
  var names = List<Text>()
  while @symbol_at(names.size, address) is some(symbol) { names.push(symbol.name) }
  names
}

// A lookup gives what the server sent. Where one of its symbols covers the address, and so does one
// at each depth outside it, that function is named, or one with the same code whose name sorts
// first.
pub proof fn lookup_finds_what_was_sent(table: Table, sent: [Symbol], offset: u64, wanted: Symbol) {
  require table.is_made_of(sent) and sent.has(wanted)
  require wanted.start.value <= table.base + offset < wanted.end.value
  require every depth in 0..wanted.depth {
    any outer in sent {
      outer.depth == depth and outer.start.value <= table.base + offset < outer.end.value
    }
  }

  claim table.functions_at(offset).get(wanted.depth) is some(name)
    and name <= wanted.name
    and any symbol in sent {
      symbol.name == name
        and (symbol.depth, symbol.start, symbol.end) == (wanted.depth, wanted.start, wanted.end)
    }
}
