// Turns a crash's addresses into frames that can be compared with those of other crashes.
import ./ids { BuildId }
import ./reports { Crash, Image }
import ./symbols { Table }

pub data Library { name: Text, is_system: Bool }

// No case holds a raw address, since that changes with each launch. The two unknown cases differ so
// that collapsing recursion doesn't take an unknown caller for a repeat of the first frame.
pub type Frame =
  | named(Library, Text)          // a function, which is the same in every build
  | unnamed(Library, Scope, u64)  // an offset in the library
  | unknown_site                  // where it crashed, if that's in no library
  | unknown_caller                // a return address in no library

// An offset only means something within one build. That's the app's if the library has no ID.
pub type Scope = library_build(BuildId) | app_build(Int)

// Says whether this is in the app's own code, or in a library that it ships.
pub fn Frame.is_app(self) -> Bool {
  // The claims about causes rest on this function, so it has a claim of its own.
  claim match self {
    :named(library, _) | :unnamed(library, _, _) => result != library.is_system
    :unknown_site | :unknown_caller => not result
  }

  self is :named(library, _) | :unnamed(library, _, _) and not library.is_system
}

pub Frame is Shown {
  fn text(self) -> Text {
    match self {
      :named(library, function) => "{function} ({library.name})"
      :unnamed(library, scope, offset) => {
        id = if scope is :library_build(build) { "build ID {build}" } else { "no build ID" }
        "{library.name}+0x{offset.hex(1)} ({id})"
      }
      :unknown_site | :unknown_caller => "?"
    }
  }
}

// The symbol tables that have been fetched.
pub type Tables { by_build: Map<BuildId, Table> = Map() }
  claim every build, table in @by_build { table.build == build }

pub fn Tables.new() -> Tables { Tables {} }

pub spec fn Tables.of_build(self, build: BuildId) -> Table? { @by_build.get(build) }

pub fn Tables.add(edit self, take table: Table) {
  claim @of_build((old table).build) == old table
  claim every other: BuildId {
    other == (old table).build or @of_build(other) == (old self).of_build(other)
  }

  @by_build[table.build] = table
}

// Says whether one of the crash's frames was in this function, according to the table of the very
// build that was loaded at that address.
spec fn Tables.vouch_for(self, name: Str, crash: Crash, frame: Int) -> Bool {
  any image in crash.images {
    image.holds(crash.running_at(frame)) and any _, table in @by_build {
      image.build() == table.build and any symbol in table.symbols {
        table.lists(name, symbol.depth, crash.running_at(frame) - image.load_address.value)
      }
    }
  }
}

spec fn is_library_of(library: Library, image: Image) -> Bool {
  library.name == image.file_name() and library.is_system == image.system
}

// Says whether `found` is what to show for the code `offset` bytes into this image. If its build's
// table has a function there, that's the last frame, and those inlined into it come before it,
// deepest first. If not, it's one frame with no name, which is tied to the build.
spec fn Tables.describe(self, found: [Frame], crash: Crash, image: Image, offset: Int) -> Bool {
  if image.build() is some(build) and @of_build(build) is some(table) and table.reaches(0, offset) {
    return not found.is_empty()
      and not table.reaches(found.size, offset)
      and every at, each in found {
        each is :named(library, name)
          and is_library_of(library, image)
          and table.lists(name, found.size - 1 - at, offset)
      }
  }

  scope: Scope = if image.build() is some(build) {
    :library_build(build)
  } else {
    :app_build(crash.app.build)
  }

  found is [:unnamed(library, its_scope, its_offset)]
    and is_library_of(library, image)
    and its_scope == scope
    and its_offset == offset
}

// One address is several frames if functions were inlined there. The innermost comes first.
fn Tables.expand(self, crash: Crash, frame: Size) -> List<Frame> {
  require frame < crash.frames.size
  claim not result.is_empty()
  claim every each in result {
    if each is :named(_, name) { @vouch_for(name, crash, frame) }
  }

  spec address = crash.running_at(frame)
  claim if crash.has_one_image_at(address) {
    every image in crash.images {
      if image.holds(address) {
        @describe(result, crash, image, address - image.load_address.value)
      }
    }
  } else {
    result == [if frame == 0 { Frame.unknown_site } else { Frame.unknown_caller }]
  }

  location =
    crash.locate(frame) else return [if frame == 0 { :unknown_site } else { :unknown_caller }]
  library = Library { name: location.image.file_name(), is_system: location.image.system }
  build = location.image.build()
    else return [:unnamed(library, :app_build(crash.app.build), location.offset)]
  names = if @by_build.get(build) is some(table) { table.functions_at(location.offset) } else { [] }
  if names.is_empty() {
    return [:unnamed(library, :library_build(build), location.offset)]
  }

  names.reversed().map(name => Frame.named(library, name))
}

// Returns the crash's stack, from where it crashed outward.
pub fn Tables.name_stack(self, crash: Crash) -> List<Frame> {
  // An address is never named from another build's table.
  claim every each in result {
    if each is :named(_, name) {
      any frame in 0..crash.frames.size { @vouch_for(name, crash, frame) }
    }
  }

  // It's every address's frames, in the order of the addresses.
  claim result == range_list(0, crash.frames.size).flat_map(frame => @expand(crash, frame))

  var stack = List<Frame>()
  for frame in 0..crash.frames.size { stack.append(@expand(crash, frame)) }
  stack
}
