// A symbol table, which says what function each address belongs to in one exact build of a library.
import json { Json }
import ./ids { Address, BuildId }

// The code from `start` up to, but not including, `end` belongs to the function `name`. At depth 0
// that's a real function. At depth 1 it was inlined into the one at depth 0, and so on.
pub data Symbol is Json { name: Name, start: Address, end: Address, depth: Size = 0 }

type Name = Text where not it.is_empty(), "can't be empty"

pub fn Symbol.covers(self, address: u64) -> Bool { @start.value <= address < @end.value }

// `base` is the address that the linker gave to the library's first byte.
pub type Table {
  pub readonly build: BuildId,
  pub readonly base: u64,
  pub readonly symbols: List<Symbol>,
}
  // No address belongs to two functions at the same depth, and a binary search finds the one.
  claim is_in_order(@symbols)

spec fn is_in_order(symbols: [Symbol]) -> Bool {
  (every symbol in symbols { symbol.start.value < symbol.end.value })
    and every i in 0..symbols.size {
      every j in i + 1..symbols.size { comes_before(symbols[i], symbols[j]) }
    }
}

fn comes_before(first: Symbol, second: Symbol) -> Bool {
  first.depth < second.depth
    or (first.depth == second.depth and first.end.value <= second.start.value)
}

fn has_same_range(a: Symbol, b: Symbol) -> Bool {
  a.depth == b.depth and a.start == b.start and a.end == b.end
}

pub type BadRange = backward(Address) | overlapping(Address)

pub BadRange is Shown {
  fn text(self) -> Text {
    match self {
      :backward(start) => "the function at {start} ends before it starts"
      :overlapping(start) => "the function at {start} overlaps another"
    }
  }
}

// The symbols may come in any order. A linker gives identical functions the same range, and then
// the first name in alphabetical order is kept, so that every build makes the same choice.
pub fn Table.new(build: BuildId, base: u64, take symbols: List<Symbol>) -> Table {
  claim if succeeds { result.build == build and result.base == base }
  claim if succeeds {
    every symbol in result.symbols { (old symbols).has(symbol) }
  }

  symbols.sort_by(symbol => (symbol.depth, symbol.start.value, symbol.name[..]))
  var kept = List<Symbol>()
  for symbol in symbols {
    if symbol.end.value < symbol.start.value { fail BadRange.backward(symbol.start) }
    if symbol.end == symbol.start { continue }  // A label, which holds no code.
    if kept.last() is some(last) {
      if has_same_range(last, symbol) { continue }
      if not comes_before(last, symbol) { fail BadRange.overlapping(symbol.start) }
    }

    kept.push(symbol)
  }

  Table { build, base, symbols: kept }
}

fn Table.symbol_at(self, depth: Size, address: u64) -> read Symbol? {
  claim if result is some(found) {
    @symbols.has(found) and found.depth == depth and found.covers(address)
  }

  claim every symbol in @symbols {
    if symbol.depth == depth and symbol.covers(address) { result == symbol }
  }

  at = @symbols.partition_point(symbol => {
    symbol.depth < depth or (symbol.depth == depth and symbol.end.value <= address)
  })

  symbol = try @symbols.get(at)
  if symbol.depth == depth and symbol.covers(address) { symbol } else { none }
}

// Says whether the table has this function at this depth, `offset` bytes into the library.
pub spec fn Table.lists(self, name: Str, depth: Int, offset: Int) -> Bool {
  any symbol in @symbols {
    symbol.name == name
      and symbol.depth == depth
      and symbol.start.value <= @base + offset < symbol.end.value
  }
}

// Returns the function that's `offset` bytes into the library, and then each that was inlined
// there, from the outside in. An address between functions has none, and never gets the nearest.
pub fn Table.functions_at(self, offset: u64) -> List<Text> {
  claim every depth, name in result { @lists(name, depth, offset) }

  // It stops only where the table has nothing deeper.
  claim every symbol in @symbols {
    symbol.depth != result.size or not (symbol.start.value <= @base + offset < symbol.end.value)
  }

  address = @base.checked_add(offset) else return []
  var names = List<Text>()
  while @symbol_at(names.size, address) is some(symbol) { names.push(symbol.name) }
  names
}
