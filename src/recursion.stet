// Collapses recursion, so that a stack looks the same however deep it went.
import ./frames { Frame }

// A frame, and how many times it was on the stack.
pub data Call { frame: Frame, times: Int, place: Place }

// The cycle is the stack's deepest recursion. A frame is above it if it's nowhere further out.
pub type Place = above_cycle | in_cycle | elsewhere

// The frames in the order that they first appear, from the inside out.
pub spec fn first_appearances(stack: [Frame]) -> [Frame] {
  claim every frame: Frame { result.has(frame) == stack.has(frame) }

  outermost = stack.last() else return []
  inner = stack[..stack.size - 1]
  first_appearances(inner) + if inner.has(outermost) { [] } else { [outermost] }
}

// Keeps each frame once, at its innermost place. That covers a function that calls itself, several
// that call each other, and a walk of a tree, which has no regular pattern.
pub fn collapse(stack: [Frame]) -> List<Call> {
  claim result.map(call => call.frame) == first_appearances(stack)
  claim every frame in stack { result.count(call => call.frame == frame) == 1 }
  claim every call in result { 1 <= call.times == stack.count(frame => frame == call.frame) }
  claim every call in result { call.place is not :in_cycle or call.times > 1 }

  var times = Map<Frame, Int>()
  for at, frame in stack {
    invariant times.keys() == first_appearances(stack[..at])
    invariant every seen in stack[..at] { times.has(seen) }
    invariant every seen, count in times { 1 <= count == stack[..at].count(each => each == seen) }

    times.increment(frame)
  }

  var middle = Set<Frame>(), above = Set<Frame>()
  if times.size < stack.size and times.entry_list().max_by(entry => entry.value) is some(most) {
    (from, to) = middle_calls(stack, most.key)
    middle = Set.of(stack[from..to])
    above = Set.of(stack[..from]).difference(Set.of(stack[from..]))
  }

  calls = times.map((frame, count) => {
    outside: Place = if above.has(frame) { :above_cycle } else { :elsewhere }
    place: Place = if count > 1 and middle.has(frame) { :in_cycle } else { outside }
    Call { frame, times: count, place }
  })

  prove every frame in stack { calls.count(call => call.frame == frame) == 1 } by {
    prove calls.map(call => call.frame) == times.keys()
    prove times.keys().count(each => each == frame) == 1
  }

  calls
}

// Returns the range of the stack that holds the middle half of the calls to `frame`. The rest are
// left out because it may be a helper that's also used outside the recursion.
fn middle_calls(stack: [Frame], frame: Frame) -> (Size, Size) {
  require stack.has(frame)
  claim result.0 < result.1 <= stack.size
  claim never panics
  claim terminates

  var calls = List<Size>()
  for at, each in stack {
    invariant calls.is_sorted() and every call in calls { call < at }

    if each == frame { calls.push(at) }
  }

  quarter = (calls.size - 1) / 4
  (calls[quarter], calls[calls.size - 1 - quarter] + 1)
}

// Calling frames that are already on the stack doesn't change the order, however many times that's
// done and in whatever pattern. `inner` and `outer` are the frames on each side of those calls.
pub proof fn repeats_are_ignored(inner: [Frame], repeats: [Frame], outer: [Frame]) {
  require every frame in repeats { inner.has(frame) }
  claim first_appearances(inner + repeats + outer) == first_appearances(inner + outer)

  if not outer.is_empty() {
    repeats_are_ignored(inner, repeats, outer[..outer.size - 1])
  } else if not repeats.is_empty() {
    repeats_are_ignored(inner, repeats[..repeats.size - 1], outer)
  }
}

// The frames further out never come before, or between, the `count` innermost.
pub proof fn inner_frames_come_first(stack: [Frame], count: Int) {
  require 0 <= count <= stack.size
  claim first_appearances(stack[..count]).is_prefix_of(first_appearances(stack))

  if count < stack.size { inner_frames_come_first(stack[..stack.size - 1], count) }
}
