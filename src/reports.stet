// A crash report, as the crash server sends it.
import json { Json }
import ./ids { Address, BuildId }

pub data Crash is Json {
  app: Release,
  reason: Text,           // such as SIGSEGV
  images: List<Image>,    // the libraries that were loaded
  frames: List<Address>,  // from where it crashed out to where its thread began
}

// A build of the app. A later build has a higher number, and `version` is only for people.
pub data Release is Json { build: Int, version: Text }

pub Release is Ordered

// A library, or the app's own executable, as it was loaded in the process that crashed.
pub data Image is Json {
  name: Text,
  build_id: Text? = none,
  load_address: Address,
  size: u64,
  // This has no default, since a system library that passed for the app's would merge crashes.
  system: Bool,
}

// One library with no usable ID, among hundreds, shouldn't spoil a whole report.
pub fn Image.build(self) -> BuildId? {
  claim if @build_id is some(text) { result == BuildId.read(text) } else { result is none }

  BuildId.read(try @build_id)
}

// A library's folder differs from one device to the next, so it's left out.
pub fn Image.file_name(self) -> Str {
  claim not result.has('/') and @name.ends_with(result)
  claim result.size == @name.size or @name[@name.size - result.size - 1] == '/'

  @name.cut_last('/').1 else @name
}

// A place in a library, which is the same wherever the library was loaded.
pub data Location { image: read Image, offset: u64 }

// The address of the code that a frame was running. Every frame but the first holds a return
// address, which is just past its call, and so may be in the next function or the next library.
pub spec fn Crash.running_at(self, frame: Int) -> Int {
  if frame == 0 { @frames[0].value } else { @frames[frame].value - 1 }
}

pub spec fn Image.holds(self, address: Int) -> Bool {
  @load_address.value <= address < @load_address.value + @size
}

// Says whether just one library was loaded at the address, however often the report lists it.
pub spec fn Crash.has_one_image_at(self, address: Int) -> Bool {
  any image in @images {
    image.holds(address) and every other in @images { other == image or not other.holds(address) }
  }
}

// Returns none if the frame is in no library. If the report puts it in two, one of them is wrong,
// so that's none as well.
pub fn Crash.locate(self, frame: Size) -> Location? {
  require frame < @frames.size
  claim (result is not none) == @has_one_image_at(@running_at(frame))
  claim if result is some(location) {
    @images.has(location.image)
      and location.image.holds(@running_at(frame))
      and location.offset == @running_at(frame) - location.image.load_address.value
  }

  address = if frame == 0 { @frames[0].value } else { try @frames[frame].value.checked_sub(1) }
  var found: Location? = none
  for at, image in @images {
    invariant if found is some(earlier) {
      @images.has(earlier.image)
        and earlier.image.holds(address)
        and earlier.offset == address - earlier.image.load_address.value
    }

    invariant every other in @images[..at] {
      if other.holds(address) { found is some(earlier) and earlier.image == other }
    }

    offset = address.checked_sub(image.load_address.value) else continue
    if offset >= image.size { continue }
    if found is some(earlier) and earlier.image != image { return none }
    found = Location { image, offset }
  }

  found
}

// Says whether one of the frames is in a library with this build ID.
pub spec fn Crash.needs(self, build: BuildId) -> Bool {
  any frame in 0..@frames.size {
    @locate(frame) is some(location) and location.image.build() == build
  }
}

// The builds whose tables this crash needs, which are few of the libraries that were loaded.
// Each comes with its library's name.
pub fn Crash.builds_on_stack(self) -> Map<BuildId, Text> {
  claim every build: BuildId { result.has(build) == @needs(build) }

  var builds = Map<BuildId, Text>()
  for frame in 0..@frames.size {
    location = @locate(frame) else continue
    if location.image.build() is some(build) { builds[build] = location.image.file_name() }
  }

  builds
}
