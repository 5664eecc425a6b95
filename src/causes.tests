import ./frames { Library, stack_of }
import ./ids { build_id }
import ./recursion { collapse }

fn cause_of(names: Str, reason: Str = "SIGSEGV") -> Cause? { of(reason, collapse(stack_of(names))) }

fn are_grouped(a: Str, b: Str, reason: Str = "SIGSEGV") -> Bool {
  cause_of(a, reason) is some(cause) and cause_of(b, reason) == cause
}

test "the same ending in the system isn't a shared cause" {
  expect not are_grouped(
    "_kill _raise _abort pay _loop main",
    "_kill _raise _abort sync _loop main",
  )
  expect not are_grouped("_kill _raise _abort _draw", "_kill _raise _abort _decode")
  expect not are_grouped("_abort", "_abort")
  expect not are_grouped("_abort ? _start", "_abort ? _start")
  expect not are_grouped("", "")
}

test "nor is it when the caller is unknown" {
  stack = each("_kill _raise _abort ?", "_kill _raise _abort ? _loop main")
  expect not are_grouped(stack, stack)
}

test "an unknown first frame doesn't hide an unknown caller" {
  stack = each("? ? _raise _abort _start", "? _raise _abort ? _loop main", "? ? upload _start")
  expect cause_of(stack) is none
}

test "nor is the code that started the event loop" {
  start = each("main", "run_app start_app main", "run_thread _start")
  expect not are_grouped("_send _draw _loop {start}", "_send _timer _loop {start}")
  expect are_grouped("_send _draw _loop {start}", "_send _draw _loop {start}")
}

test "nor is main, whatever called it" {
  start = each("main _libc_start entry", "run_app start_app main _libc_start entry", "main ? entry")
  expect not are_grouped("_abort _draw _loop {start}", "_abort _timer _loop {start}")
  expect are_grouped("_abort _draw _loop {start}", "_abort _draw _loop {start}")
}

// The stack as it is when the app's table lacks the functions in `lost`.
fn cause_without(lost: Str, names: Str) -> Cause? {
  stack = stack_of(names).map(frame => {
    :named(library, name) = frame else return frame
    offset = lost.words().list().find(name) else return frame
    Frame.unnamed(library, :library_build(build_id("a1")), u64(offset))
  })

  of("SIGSEGV", collapse(stack))
}

test "nor is that code when it has no names" {
  start = each("run_app start_app main", "main _libc_start entry", "run_app main _libc_start entry")
  lost = each("run_app start_app main entry", "main")
  expect cause_without(lost, "_send _draw _loop {start}")
    != cause_without(lost, "_send _timer _loop {start}")
}

test "a frame with no name isn't taken for main if main is further out" {
  expect cause_without("ads", "_copy total pay tap ads _loop main")
    == cause_of("_move total pay tap _loop main")
}

test "nor is the app's own way of giving up" {
  expect not are_grouped("_abort die check pay _loop main", "_abort die check sync _loop main")
}

test "one bug is one group, whatever the system did and however it was reached" {
  expect are_grouped("_copy total pay tap _loop main", "_fast _move total _each pay tap menu main")
  expect are_grouped("_copy tap _loop main", "? tap _new_loop _loop main")
  expect are_grouped("_copy put upload work _start", "_move put upload work _clone")
}

test "a crash that's all in the system is grouped by its whole stack" {
  expect are_grouped("_gpu _draw _start", "_gpu _draw _draw _start")
}

test "different kinds of crash in one place are different causes" {
  expect cause_of("total pay tap", "SIGSEGV") != cause_of("total pay tap", "SIGFPE")
}

test "the depth of a recursion doesn't matter" {
  expect are_grouped("leaf walk open _loop main", "leaf walk walk walk open _loop main")
}

test "a stack overflow is grouped by its cycle, wherever the stack ran out" {
  expect are_grouped("a b c a b c a", "_alloc log c a b c a b c", "stack_overflow")
  expect not are_grouped("log a b a b", "log a c a c", "stack_overflow")
  expect not are_grouped("_fit _size _fit _size a", "_fit _size _fit _size b", "stack_overflow")
}

test "a function that's on the stack twice, outside the cycle, doesn't split an overflow" {
  cycle = "a b ".repeat(50)
  stack = each("{cycle} send menu send main", "log format log {cycle} main", "log {cycle} log main")
  expect are_grouped("{cycle} main", stack, "stack_overflow")
}

test "nor does it merge two overflows in the system's code" {
  expect not are_grouped(
    "_fit _size ".repeat(50) + "draw send tap send main",
    "_parse _item ".repeat(50) + "load send sync send main",
    "stack_overflow",
  )
}

test "an overflow in the system's code is one group, wherever the stack ran out" {
  stack = "_fit _size ".repeat(50) + each("_draw _loop main", "_draw _start")
  expect are_grouped(stack, each("_size ", "_alloc ", "? _alloc _size ") + stack, "stack_overflow")
}

test "but not if the system reached its cycle in another way" {
  cycle = "_sort ".repeat(50)
  expect not are_grouped("{cycle} _draw _loop main", "{cycle} _timer _loop main", "stack_overflow")
}

test "nor if what recurs is only a small part of the stack" {
  start = "_run _source _run _loop main"
  expect not are_grouped("_decode {start}", "_compress {start}", "stack_overflow")
}

test "any other crash in a cycle keeps its place" {
  expect not are_grouped("a b a b main", "b a b a main")
}

test "a jump to nowhere is grouped by its callers" {
  stack = each("? _gpu _draw _start", "? upload _start", "? upload _start ?")
  expect are_grouped(stack, stack)
}

type Name = a | b | c | d
type Cycle = List<Name> where it.size > 0

// The proof shows that the frames are the same. This also checks that they're put in one order.
test "every overflow in a cycle has the same cause" (cycle: Cycle, start: u8, rounds: u8) {
  names = cycle.map(each => each.name)
  at = start % names.size
  round = (names[at..] + names[..at]).join(" ") + " "
  expect are_grouped(
    (names + names).join(" "),
    each("", "? ", "_alloc log ") + round.repeat(2 + rounds % 4) + each("", "tap _loop main"),
    "stack_overflow",
  )
}

type Helper = a | b | send | log | lock | alloc
type Helpers = List<Helper> where it.size <= 8

// `lock` and `alloc` are the system's.
fn words_of(helpers: [Helper]) -> Text {
  helpers.map(each => "{if each is :lock | :alloc { "_" } else { "" }}{each.name} ").join("")
}

// The calls on either side are drawn from the same functions as the cycle, and may repeat too.
test "an overflow's cause is its cycle, whatever led to it and wherever it ran out" (
  last_calls: Helpers,
  cycle: Helpers,
  first_calls: Helpers,
) {
  names = words_of(last_calls) + words_of(cycle).repeat(30) + words_of(first_calls)
  in_app = Set.of(stack_of(words_of(cycle)).filter(frame => frame.is_app()))
  if in_app.is_empty() { return }
  expect cause_of(names, "stack_overflow").map(cause => Set.of(cause.frames)) == in_app
}

type Names = List<Name> where it.size <= 8

test "where the stack ran out never matters in the system's code" (
  cycle: Cycle,
  last_calls: Names,
) {
  stack = cycle.map(each => "_{each.name} ").join("").repeat(30)
    + each("_draw _start", "_loop main", "_loop main _libc_start entry", "tap _loop main", "work")
  expect are_grouped(
    stack,
    last_calls.map(each => "_{each.name} ").join("") + stack,
    "stack_overflow",
  )
}

test "an overflow in which none of the app recurs keeps the frames that led to its cycle" {
  stack = each("_fit _size _fit _size tap _loop main", "_fit _size _fit _size _loop main")
  expect cause_of(stack, "stack_overflow").map(cause => Set.of(cause.frames))
    == cause_of(stack).map(cause => Set.of(cause.frames))
}
