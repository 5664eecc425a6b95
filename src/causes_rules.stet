// What must and mustn't be grouped, as rules about two crashes.
part of causes

// Crashes aren't grouped merely because they end in the same system function. They share some of
// the app's code, or else their whole stacks are the same, and are at least three frames deep.
// Of an overflow in the system's code, that's the stack from its cycle outward.
pub proof fn same_ending_is_not_enough(reason_a: Str, a: [Call], reason_b: Str, b: [Call]) {
  claim if of(reason_a, a) is some(cause) and of(reason_b, b) == cause {
    (any x in a {
      x.frame.is_app() and any y in b { y.frame == x.frame }
    })
      or (system_frames(reason_a, a).size >= 3
        and system_frames(reason_a, a) == system_frames(reason_b, b)
        and (a + b).all(call => not call.frame.is_app()))
  }
}

// Every crash on the main thread has `main`, so sharing just that isn't enough either. The frames
// above it have to be the same too, unless it was `main` itself that recursed until it overflowed.
pub proof fn main_is_not_enough(reason: Str, a: [Call], b: [Call]) {
  require of(reason, a) is some(cause) and of(reason, b) == cause
  require every x in a {
    if x.frame.is_app() and any y in b { y.frame == x.frame } { x.frame is :named(_, "main") }
  }

  claim system_frames(reason, a) == system_frames(reason, b)
    or (reason == "stack_overflow"
      and any x in a { x.frame is :named(_, "main") and x.place is :in_cycle })

  if of(reason, a) is some(cause) and not cause.is_cycle {
    keeps_frames_above_main(reason, a, cause)
    keeps_frames_above_main(reason, b, cause)
  }
}

proof fn keeps_frames_above_main(reason: Str, stack: [Call], cause: Cause) {
  require of(reason, stack) == cause and not cause.is_cycle
  require every frame in cause.frames { not frame.is_app() or frame is :named(_, "main") }
  claim above_app(cause.frames) == system_frames(reason, stack)

  spec whole = stack.map(call => call.frame)
  if whole.find_where(frame => frame.is_app()) is some(at) {
    spec in_app = whole.filter(frame => frame.is_app())
    prove in_app.size > 0 and in_app[0] == whole[at]
    prove is_app_through(from_app_on(whole), 0) and from_app_on(whole)[0] is :named(_, "main")

    // The app's innermost frame is `main`, so the cause begins with the frames above it.
    prove says_too_little(from_app_on(whole))
  }
}

// With no table, any frame of the app could be `main`. So unless the app recursed until it
// overflowed, the frames above it are compared whatever the rest of the stack looks like.
pub proof fn nameless_frames_are_not_enough(reason: Str, stack: [Call]) {
  require every call in stack { not call.frame.is_app() or call.frame is :unnamed(_, _, _) }
  claim if of(reason, stack) is some(cause) and not cause.is_cycle {
    above_app(cause.frames) == system_frames(reason, stack)
  }

  spec whole = stack.map(call => call.frame)
  if whole.any(frame => frame.is_app()) { prove says_too_little(from_app_on(whole)) }
}

// Two unknown callers could be different code, so no crashes are grouped for sharing one.
pub proof fn unknown_callers_never_match(reason: Str, stack: [Call]) {
  claim if of(reason, stack) is some(cause) { not cause.frames.has(Frame.unknown_caller) }
}

// Collapsing can't hide one. Where the system's frames have to match, an unknown caller anywhere
// above the app's code in the full stack leaves the crash by itself, whatever the first frame is.
pub proof fn unknown_caller_is_alone(reason: Str, frames: [Frame], at: Size) {
  require at < frames.size and frames[at] == Frame.unknown_caller
  require every frame in frames[..at] { not frame.is_app() }

  spec stack = recursion.collapse(frames)
  claim if says_too_little(from_app_on(stack.map(call => call.frame))) {
    overflows_in_app(reason, stack) or of(reason, stack) is none
  }

  spec inner = recursion.first_appearances(frames[..at + 1])
  recursion.inner_frames_come_first(frames, at + 1)
  prove inner.has(Frame.unknown_caller) and every frame in inner { not frame.is_app() }
}

// One bug is one group, however deep it recursed. See `recursion.repeats_are_ignored`.
pub proof fn depth_is_ignored(
  reason: Str,
  shallow: [Frame],
  deep: [Frame],
  at: Size,
  repeats: [Frame],
) {
  require reason != "stack_overflow"
  require at <= shallow.size and deep == shallow[..at] + repeats + shallow[at..]
  require every frame in repeats { shallow[..at].has(frame) }
  claim of(reason, recursion.collapse(deep)) == of(reason, recursion.collapse(shallow))

  recursion.repeats_are_ignored(shallow[..at], repeats, shallow[at..])
}

// Two overflows have the same frames as their cause if their cycles have the same frames of the
// app, wherever each ran out of stack.
pub proof fn overflows_go_by_their_cycle(a: [Call], b: [Call]) {
  require overflows_in_app("stack_overflow", a)
  require every frame: Frame { is_in_app_cycle(a, frame) == is_in_app_cycle(b, frame) }
  claim of("stack_overflow", a) is some(x)
    and of("stack_overflow", b) is some(y)
    and every frame: Frame { x.frames.has(frame) == y.frames.has(frame) }
}
