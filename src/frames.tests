import ./ids { build_id }
import ./reports { crash, image }
import ./symbols { symbol }

// A function whose name starts with an underscore is the system's, and "?" is an unknown frame.
pub fn stack_of(names: Str) -> List<Frame> {
  words = names.words().list()
  List.filled_by(words.size, at => {
    name = words[at]
    if name == "?" {
      return if at == 0 { Frame.unknown_site } else { Frame.unknown_caller }
    }

    is_system = name.starts_with("_")
    Frame.named(Library { name: if is_system { "libc" } else { "App" }, is_system }, name)
  })
}

const app = Library { name: "App", is_system: false }

// The two builds have different functions at the same addresses.
fn two_builds() -> Tables {
  var tables = Tables()
  tables.add(Table(build_id("a1"), 0, [symbol("pay", 0, 0x20), symbol("main", 0x20, 0x40)]))
  tables.add(Table(build_id("a2"), 0x4000, [
    symbol("main", 0x4000, 0x4020),
    symbol("tap", 0x4020, 0x4040),
    symbol("pay", 0x4028, 0x4030, depth: 1),
  ]))
  tables
}

fn named(build: Str, load_address: u64, offsets: [u64]) -> List<Frame> {
  addresses = offsets.map(offset => load_address + offset)
  two_builds().name_stack(crash([image("App", build, load_address)], addresses))
}

test "each build is named from its own table, wherever it was loaded" (load_address: u32) {
  expect named("a1", load_address, [0x10, 0x2c]) == stack_of("pay main")
  expect named("A2", load_address, [0x10, 0x24]) == stack_of("main tap")
}

test "an inlined function gets a frame of its own" {
  expect named("a2", 0x7000, [0x28, 0x10]) == stack_of("pay tap main")
}

test "a call that ends a function is named for that function" {
  expect named("a1", 0x7000, [0x20, 0x20]) == stack_of("main pay")
}

test "a build with no table doesn't borrow one from a library of the same name" {
  expect named("a3", 0x7000, [0x10]) == [Frame.unnamed(app, :library_build(build_id("a3")), 0x10)]
  expect named("", 0x7000, [0x10]) == [Frame.unnamed(app, :app_build(1), 0x10)]
}

test "an address outside every function or library keeps its frame" {
  expect named("a1", 0x7000, [0x50, 0x500])
    == [Frame.unnamed(app, :library_build(build_id("a1")), 0x50), :unknown_caller]
  expect named("a1", 0x7000, [0x500, 0x600]) == [Frame.unknown_site, :unknown_caller]
}

test "a library is the same in any folder" {
  crashed = crash([image("/data/app/x7Fq/App", "a1", 0)], [0x10])
  expect two_builds().name_stack(crashed) == stack_of("pay")
}

test "a library that's listed twice is still one library" {
  loaded = image("App", "a1", 0x7000)
  expect two_builds().name_stack(crash([loaded, loaded], [0x7010, 0x7030])) == stack_of("pay main")
}
