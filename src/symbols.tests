import ./ids { build_id }

pub fn symbol(name: Str, start: u64, end: u64, depth: Size = 0) -> Symbol {
  Symbol { name, start: Address { value: start }, end: Address { value: end }, depth }
}

fn names_at(symbols: List<Symbol>, offset: u64, base: u64 = 0) -> Text {
  Table(build_id("a1"), base, symbols).functions_at(offset).join(" ")
}

test "a range has its start and not its end, and a gap has no name" {
  symbols: List<Symbol> = [symbol("late", 30, 40), symbol("early", 10, 20)]
  expect names_at(symbols, each(10, 19)) == "early"
  expect names_at(symbols, each(30, 39)) == "late"
  expect names_at(symbols, each(9, 20, 29, 40)) == ""
}

test "inlined functions come after the one that holds them" {
  symbols: List<Symbol> = [symbol("c", 14, 16, 2), symbol("a", 10, 20), symbol("b", 12, 18, 1)]
  expect names_at(symbols, 11) == "a"
  expect names_at(symbols, 15) == "a b c"
  expect names_at(symbols, 16) == "a b"
}

test "an offset counts from the table's base, and doesn't wrap around" {
  expect names_at([symbol("a", 0x1010, 0x1020)], 0x10, base: 0x1000) == "a"
  expect names_at([symbol("a", 0, 10)], 2, base: u64.max_value()) == ""
}

test "functions that share their code get one name, and labels get none" {
  expect names_at([symbol("b", 0, 9), symbol("a", 0, 9), symbol("_label", 4, 4)], 4) == "a"
}

test "a table that contradicts itself is refused" {
  expect names_at([symbol("a", 0, 9), symbol("b", 8, 12)], 0) fails BadRange.overlapping(_)
  expect names_at([symbol("a", 9, 0)], 0) fails BadRange.backward(_)
}

type Slot = Int where 0 <= it <= 5
type Depth = Int where 0 <= it <= 2

test "a lookup agrees with a search of every symbol" (placed: List<(Slot, Depth, u8)>) {
  symbols = placed.map(((slot, depth, name)) => {
    symbol("f{name}", u64(slot * 4), u64(slot * 4 + 3), depth)
  })

  for offset in 0..25 {
    var expected = List<Text>()
    for depth in 0..3 {
      here = placed.filter(((slot, at, _)) => at == depth and 0 <= offset - slot * 4 < 3)
      expected.push(here.map(((_, _, name)) => "f{name}").sorted().first() else break)
    }

    expect names_at(symbols, u64(offset)) == expected.join(" ")
  }
}
