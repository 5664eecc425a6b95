// Collapses recursion, so that a stack looks the same however deep it went.
import ./frames { Frame }

// A frame, and how many times it was on the stack.
pub data Call { frame: Frame, times: Int }

// Keeps each frame once, at its innermost place. That covers a function that calls itself, several
// that call each other, and a walk of a tree, which has no regular pattern.
pub fn collapse(stack: [Frame]) -> List<Call> {
  claim every frame in stack { result.count(call => call.frame == frame) == 1 }
  claim every call in result { 1 <= call.times == stack.count(frame => frame == call.frame) }

  var times = Map<Frame, Int>()
  for at, frame in stack {
    invariant every seen in stack[..at] { times.has(seen) }
    invariant every seen, count in times { 1 <= count == stack[..at].count(each => each == seen) }

    times.increment(frame)
  }

  times.map((frame, count) => Call { frame, times: count })
}
