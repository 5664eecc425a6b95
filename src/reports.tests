import ./ids { build_id }

pub fn image(name: Str, build: Str, load_address: u64, size: u64 = 0x100) -> Image {
  Image {
    name,
    build_id: build,
    load_address: Address { value: load_address },
    size,
    system: name.starts_with("lib"),
  }
}

pub fn crash(images: List<Image>, frames: [u64]) -> Crash {
  Crash {
    app: Release { build: 1, version: "1.0" },
    reason: "SIGSEGV",
    images,
    frames: frames.map(value => Address { value }),
  }
}

fn places(images: List<Image>, frames: [u64]) -> Text {
  crashed = crash(images, frames)
  List
    .filled_by(frames.size, frame => {
      location = crashed.locate(frame) else return "?"
      "{location.image.name}+{location.offset}"
    })
    .join(" ")
}

test "a return address is moved back into its call, and the first frame isn't" {
  images: List<Image> = [image("App", "a1", 1000, 100), image("libc", "c1", 1100, 100)]
  expect places(images, [1100, 1100, 1101]) == "libc+0 App+99 libc+0"
  expect places(images, [1200, 1200, 1000, 0]) == "? libc+99 ? ?"
}

test "an address in two libraries is in neither" {
  images: List<Image> = [image("App", "a1", 1000, 100), image("Old", "a0", 1050, 100)]
  expect places(images, [1060, 1011]) == "? App+10"
}

test "a library at the top of memory doesn't wrap around" {
  top = u64.max_value()
  expect places([image("App", "a1", top - 9, 100)], [top, 5, 0]) == "App+9 ? ?"
}

test "only the libraries on the stack need tables" {
  images: List<Image> = [
    image("App", "a1", 0x1000),
    image("Idle", "b1", 0x2000),
    image("Anonymous", "", 0x3000),
  ]
  expect crash(images, [0x1010, 0x3010, 0x1020]).builds_on_stack().keys() == [build_id("a1")]
}

test "a report has to say which libraries are the system's" {
  text = `{"name":"libc","build_id":"c1","load_address":"0x1000","size":256,"system":true}`
  expect json.decode<Image>(text) == image("libc", "c1", 0x1000)
  expect json.decode<Image>(text.replace(`,"system":true`, "")) fails json.Error { .. }
}
