// Decides which part of a crash stands for its cause. Crashes with equal causes form a group.
part causes_rules

import ./frames { Frame }
import ./recursion { Call }

// With fewer, a shared helper such as the app's own `assert` would merge all of its callers. With
// more, one bug would be split by the ways of reaching it.
const frames_compared = 3

const stack_overflow = "stack_overflow"

pub data Cause { reason: Text, frames: List<Frame>, is_cycle: Bool = false }

spec fn is_in_app_cycle(stack: [Call], frame: Frame) -> Bool {
  frame.is_app() and any call in stack { call.frame == frame and call.place is :in_cycle }
}

spec fn overflows_in_app(reason: Str, stack: [Call]) -> Bool {
  reason == "stack_overflow"
    and any call in stack { call.frame.is_app() and call.place is :in_cycle }
}

// The frames above the app's innermost, or the whole stack if none of it is the app's.
spec fn above_app(frames: [Frame]) -> [Frame] {
  frames[..frames.find_where(frame => frame.is_app()) else frames.size]
}

// Says whether it's an overflow, and most of the stack is a cycle above the app's frames.
spec fn overflows_in_system(reason: Str, stack: [Call]) -> Bool {
  above = stack[..above_app(stack.map(call => call.frame)).size]
  reason == "stack_overflow"
    and 2 * above.filter(call => call.place is :in_cycle).sum(call => call.times)
      > stack.sum(call => call.times)
}

// The rest of the stack, from the app's innermost frame outward.
spec fn from_app_on(frames: [Frame]) -> [Frame] { frames[above_app(frames).size..] }

spec fn is_app_through(frames: [Frame], last: Int) -> Bool {
  every at, frame in frames { at > last or frame.is_app() }
}

// NOTES.md's "may only have started the thread", for frames that begin with the app's innermost.
spec fn says_too_little(frames: [Frame]) -> Bool {
  opaque
  has_main = any frame in frames { frame.is_app() and frame is :named(_, "main") }
  may_reach_main = any at, frame in frames {
    is_app_through(frames, at)
      and (frame is :named(_, "main") or (frame is :unnamed(_, _, _) and not has_main))
  }

  is_unbroken = every at, frame in frames { not frame.is_app() or is_app_through(frames, at) }
  may_reach_main or (is_unbroken and frames.count(frame => frame.is_app()) < 3)
}

// Returns none if the stack says too little to be compared with any other.
pub fn of(reason: Str, stack: [Call]) -> Cause? {
  claim if result is some(cause) { cause.reason == reason }
  claim if result is some(cause) and not cause.is_cycle {
    cause.frames.filter(frame => frame.is_app())
      == stack.map(call => call.frame).filter(frame => frame.is_app()).first_items(3)
  }

  claim if result is some(cause) {
    every frame in cause.frames {
      any call in stack { call.frame == frame }
    }
  }

  claim if result is some(cause) {
    if stack.any(call => call.frame.is_app()) {
      cause.frames.any(frame => frame.is_app())
    } else {
      cause.frames.size >= 3
        and (cause.frames == stack.map(call => call.frame) or overflows_in_system(reason, stack))
    }
  }

  claim if stack.size >= 3 and stack.all(call => call.frame is not :unknown_caller) {
    result is not none or overflows_in_system(reason, stack)
  }

  // An overflow's cause is the app's frames in its cycle, and nothing else is such a cause.
  claim (result is some(cause) and cause.is_cycle) == overflows_in_app(reason, stack)
  claim if result is some(cause) and cause.is_cycle {
    every frame: Frame { cause.frames.has(frame) == is_in_app_cycle(stack, frame) }
  }

  // Any other cause is the app's three innermost frames. Where those say too little, the frames
  // above them are part of it too, and an unknown caller among them leaves the crash by itself.
  spec whole = stack.map(call => call.frame)
  spec from_app = whole.filter(frame => frame.is_app()).first_items(3)
  spec needs_system = from_app.is_empty() or says_too_little(from_app_on(whole))
  spec from_system = system_frames(reason, stack)
  claim if result is some(cause) and not cause.is_cycle {
    cause.frames == if needs_system { from_system + from_app } else { from_app }
  }

  claim if not overflows_in_app(reason, stack) {
    (result is none)
      == ((needs_system and above_app(whole).has(Frame.unknown_caller))
        or (from_app.is_empty() and from_system.size < 3))
  }

  if reason == stack_overflow {
    // The stack runs out at any point in the cycle, so the order and the last few calls are chance.
    cycle = stack.filter(call => call.place is :in_cycle and call.frame.is_app())
    if not cycle.is_empty() {
      return Cause { reason, frames: in_one_order(cycle), is_cycle: true }
    }
  }

  frames = stack.map(call => call.frame)
  first_in_app = frames.find_where(frame => frame.is_app()) else frames.size
  innermost = copy frames.filter(frame => frame.is_app()).first_items(frames_compared)
  if not innermost.is_empty() and not may_only_start_thread(frames[first_in_app..]) {
    return Cause { reason, frames: innermost }
  }

  if has_unknown_caller(frames[..first_in_app]) { return none }
  above = system_frames(reason, stack)
  if innermost.is_empty() and above.size < frames_compared { return none }
  proof filter_join(above, innermost, frame => frame.is_app())
  proof filter_none(above, frame => frame.is_app())
  proof filter_all(innermost, frame => frame.is_app())
  Cause { reason, frames: above + innermost }
}

fn in_one_order(calls: [Call]) -> List<Frame> {
  claim every frame: Frame { result.has(frame) == calls.any(call => call.frame == frame) }

  calls.map(call => call.frame).sorted_by(frame => "{frame}")
}

// Returns the frames above the app's. If they recursed until the stack ran out, their order and the
// last few calls are chance. What led to the cycle is kept, since it may be a single function.
fn system_frames(reason: Str, stack: [Call]) -> List<Frame> {
  spec whole = stack.map(call => call.frame)
  claim every frame in result { above_app(whole).has(frame) and not frame.is_app() }
  claim if overflows_in_system(reason, stack) {
    every frame: Frame {
      result.has(frame) == any call in stack[..above_app(whole).size] {
        call.frame == frame and call.place is not :above_cycle
      }
    }
  } else {
    result == above_app(whole)
  }

  above = stack[..stack.find_where(call => call.frame.is_app()) else stack.size]
  if reason == stack_overflow {
    in_cycle = above.filter(call => call.place is :in_cycle).sum(call => call.times)
    if 2 * in_cycle > stack.sum(call => call.times) {
      return in_one_order(above.filter(call => call.place is not :above_cycle))
    }
  }

  above.map(call => call.frame)
}

// An unknown caller could be different code in each crash. If it's the first frame that's unknown,
// the crash was a jump to a bad address, and its callers still identify it.
fn has_unknown_caller(frames: [Frame]) -> Bool { frames.has(Frame.unknown_caller) }

// Every crash in the system's event loop has the same few app frames at the bottom: those that
// started the loop. They say nothing of the cause, so the system's frames have to match as well.
// `frames` begins with the app's innermost.
fn may_only_start_thread(frames: [Frame]) -> Bool {
  claim result == says_too_little(frames)

  run = frames[..frames.find_where(frame => not frame.is_app()) else frames.size]

  // The system may have called `main` from the app's own entry point, which isn't a callback.
  if run.any(frame => frame is :named(_, "main")) { return true }

  // A frame with no name could be `main` too.
  further_out = frames[run.size..]
  has_main = further_out.any(frame => frame.is_app() and frame is :named(_, "main"))
  if not has_main and run.any(frame => frame is :unnamed(_, _, _)) { return true }

  was_called_back = further_out.any(frame => frame.is_app())
  not was_called_back and run.size < frames_compared
}
