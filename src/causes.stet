// Decides which part of a crash stands for its cause. Crashes with equal causes form a group.
import ./frames { Frame }
import ./recursion { Call }

// With fewer, a shared helper such as the app's own `assert` would merge all of its callers. With
// more, one bug would be split by the ways of reaching it.
const frames_compared = 3

const stack_overflow = "stack_overflow"

pub data Cause { reason: Text, frames: List<Frame>, is_cycle: Bool = false }

// Returns none if the stack says too little to be compared with any other.
pub fn of(reason: Str, stack: [Call]) -> Cause? {
  claim if result is some(cause) { cause.reason == reason }
  claim if result is some(cause) and not cause.is_cycle {
    cause.frames.filter(frame => frame.is_app())
      == stack.map(call => call.frame).filter(frame => frame.is_app()).first_items(3)
  }

  claim if result is some(cause) {
    every frame in cause.frames {
      any call in stack { call.frame == frame }
    }
  }

  claim if result is some(cause) {
    if stack.any(call => call.frame.is_app()) {
      cause.frames.any(frame => frame.is_app())
    } else {
      stack.size >= 3 and cause.frames == stack.map(call => call.frame)
    }
  }

  claim if stack.size >= 3 and stack.all(call => call.frame is not :unknown_caller) {
    result is not none
  }

  if reason == stack_overflow {
    // The stack runs out at any point in the cycle, so the order and the last few calls are chance.
    cycle = stack.filter(call => call.times > 1 and call.frame.is_app()).map(call => call.frame)
    if not cycle.is_empty() {
      return Cause { reason, frames: cycle.sorted_by(frame => "{frame}"), is_cycle: true }
    }
  }

  frames = stack.map(call => call.frame)
  first_in_app = frames.find_where(frame => frame.is_app()) else {
    if frames.size < frames_compared or has_unknown_caller(frames) { return none }
    return Cause { reason, frames }
  }

  innermost = copy frames.filter(frame => frame.is_app()).first_items(frames_compared)
  if not may_only_start_thread(frames[first_in_app..]) {
    return Cause { reason, frames: innermost }
  }

  if has_unknown_caller(frames[..first_in_app]) { return none }
  Cause { reason, frames: frames[..first_in_app] + innermost }
}

// An unknown caller could be different code in each crash. If it's the first frame that's unknown,
// the crash was a jump to a bad address, and its callers still identify it.
fn has_unknown_caller(frames: [Frame]) -> Bool { frames.has(Frame.unknown_caller) }

// Every crash in the system's event loop has the same few app frames at the bottom: those that
// started the loop. They say nothing of the cause, so the system's frames have to match as well.
// `frames` begins with the app's innermost.
fn may_only_start_thread(frames: [Frame]) -> Bool {
  run = frames[..frames.find_where(frame => not frame.is_app()) else frames.size]

  // The system may have called `main` from the app's own entry point, which isn't a callback.
  if run.any(frame => frame is :named(_, "main")) { return true }

  was_called_back = frames[run.size..].any(frame => frame.is_app())
  may_be_main = run.any(frame => frame is :unnamed(_, _, _))
  not was_called_back and (run.size < frames_compared or may_be_main)
}

// Crashes aren't grouped merely because they end in the same system function. They share some of
// the app's code, or else their whole stacks are the same, and are at least three frames deep.
pub proof fn same_ending_is_not_enough(reason_a: Str, a: [Call], reason_b: Str, b: [Call]) {
  claim if of(reason_a, a) is some(cause) and of(reason_b, b) == cause {
    (any x in a {
      x.frame.is_app() and any y in b { y.frame == x.frame }
    }) or (a.size >= 3 and a.map(call => call.frame) == b.map(call => call.frame))
  }
}
