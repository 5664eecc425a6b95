import ./frames { stack_of }

fn collapsed(names: Str) -> Text {
  calls = collapse(stack_of(names)).map(call => {
    if call.frame is :named(_, name) { "{name}{call.times}" } else { "?" }
  })

  calls.join(" ")
}

test collapsed {
  ""                      => ""
  "c b a"                 => "c1 b1 a1"
  "leaf r r r main"       => "leaf1 r3 main1"
  "leaf a b a b a main"   => "leaf1 a3 b2 main1"
  "v list v v map v main" => "v4 list1 map1 main1"
  "y _each x _each main"  => "y1 _each2 x1 main1"
}

type Name = a | b | c | d

test "going round once more changes only the counts" (
  inner: List<Name>,
  cycle: List<Name>,
  outer: List<Name>,
) {
  once = stack_of((inner + cycle + outer).map(each => each.name).join(" "))
  twice = stack_of((inner + cycle + cycle + outer).map(each => each.name).join(" "))
  expect collapse(once).map(call => call.frame) == collapse(twice).map(call => call.frame)
}
