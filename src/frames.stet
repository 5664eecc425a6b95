// Turns a crash's addresses into frames that can be compared with those of other crashes.
import ./ids { BuildId }
import ./reports { Crash }
import ./symbols { Table }

pub data Library { name: Text, is_system: Bool }

// No case holds a raw address, since that changes with each launch. The two unknown cases differ so
// that collapsing recursion doesn't take an unknown caller for a repeat of the first frame.
pub type Frame =
  | named(Library, Text)          // a function, which is the same in every build
  | unnamed(Library, Scope, u64)  // an offset in the library
  | unknown_site                  // where it crashed, if that's in no library
  | unknown_caller                // a return address in no library

// An offset only means something within one build. That's the app's if the library has no ID.
pub type Scope = library_build(BuildId) | app_build(Int)

// Says whether this is in the app's own code, or in a library that it ships.
pub fn Frame.is_app(self) -> Bool {
  // The claims about causes rest on this function, so it has a claim of its own.
  claim match self {
    :named(library, _) | :unnamed(library, _, _) => result != library.is_system
    :unknown_site | :unknown_caller => not result
  }

  self is :named(library, _) | :unnamed(library, _, _) and not library.is_system
}

pub Frame is Shown {
  fn text(self) -> Text {
    match self {
      :named(library, function) => "{function} ({library.name})"
      :unnamed(library, scope, offset) => {
        id = if scope is :library_build(build) { "build ID {build}" } else { "no build ID" }
        "{library.name}+0x{offset.hex(1)} ({id})"
      }
      :unknown_site | :unknown_caller => "?"
    }
  }
}

// The symbol tables that have been fetched.
pub type Tables { by_build: Map<BuildId, Table> = Map() }
  claim every build, table in @by_build { table.build == build }

pub fn Tables.new() -> Tables { Tables {} }

pub fn Tables.add(edit self, take table: Table) { @by_build[table.build] = table }

// Says whether one of the crash's frames was in this function, according to the table of the very
// build that was loaded at that address.
spec fn Tables.vouch_for(self, name: Str, crash: Crash, frame: Int) -> Bool {
  any image in crash.images {
    image.holds(crash.running_at(frame)) and any _, table in @by_build {
      image.build() == table.build and any symbol in table.symbols {
        table.lists(name, symbol.depth, crash.running_at(frame) - image.load_address.value)
      }
    }
  }
}

// One address is several frames if functions were inlined there. The innermost comes first.
fn Tables.expand(self, crash: Crash, frame: Size) -> List<Frame> {
  require frame < crash.frames.size
  claim not result.is_empty()
  claim every each in result {
    if each is :named(_, name) { @vouch_for(name, crash, frame) }
  }

  location =
    crash.locate(frame) else return [if frame == 0 { :unknown_site } else { :unknown_caller }]
  library = Library { name: location.image.file_name(), is_system: location.image.system }
  build = location.image.build()
    else return [:unnamed(library, :app_build(crash.app.build), location.offset)]
  names = if @by_build.get(build) is some(table) { table.functions_at(location.offset) } else { [] }
  if names.is_empty() {
    return [:unnamed(library, :library_build(build), location.offset)]
  }

  names.reversed().map(name => Frame.named(library, name))
}

// Returns the crash's stack, from where it crashed outward.
pub fn Tables.name_stack(self, crash: Crash) -> List<Frame> {
  // An address is never named from another build's table.
  claim every each in result {
    if each is :named(_, name) {
      any frame in 0..crash.frames.size { @vouch_for(name, crash, frame) }
    }
  }

  var stack = List<Frame>()
  for frame in 0..crash.frames.size { stack.append(@expand(crash, frame)) }
  stack
}
