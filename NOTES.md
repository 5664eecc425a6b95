# Notes

## Open questions
- **What do the two servers speak?** SPEC.md names no protocol, so README.md defines a small JSON one.
- **What does "share a cause" mean?** Here it's the same kind of crash in the same three innermost
  functions of the app. Where a stack says too little for that, the program splits and doesn't merge.
- **Should the team be able to list frames to skip?** A report doesn't say which of the app's frames
  are only plumbing. So unrelated crashes merge, with no caution, if they all end in three helpers
  such as `terminate`, `throw` and `fail`. So do those in an event loop that was started by three
  frames of a worker thread, or by a function that `main` reached through the system's code.
- **Should the way through a recursion matter?** Here `leaf visit open` and
  `leaf visit list visit open` are two groups, which falls short of rule 4. Dropping all that's between
  two calls of `visit` would join them, but would also join `lock pay lock` and `lock sync lock`.
- **Will the crash server mark every overflow as `stack_overflow`?** One that's sent as `SIGSEGV` is
  split by where its stack ran out. The alternative is to guess from how deep the stack is.
- **Is a group's first build the oldest one, or the one that reported first?** Here it's the lowest
  build number, since that's where to look for the change that caused it.
- **Should crashes with none of the app's code be grouped at all?** Here they are if their whole stacks
  match, so that a common driver crash ranks high, and the group carries a caution. Stacks that were
  cut off inside the same three system functions, such as `kill raise abort`, merge too, which falls
  short of rule 3. The alternative is a group for each such report, or a mark on stacks that were cut.
- **What if an overflow's deepest recursion isn't what filled the stack?** A report doesn't give the
  sizes of frames, so here that recursion is blamed anyway. Two functions with huge buffers share a
  group if the same recursion of the app is below both. The app's frames above a cycle in the
  system's code still count, so an overflow that ran out in a callback is split from the rest.

## Rules that must always hold
1. An address is never named from another build's table.
2. The name that I see is the function that was running, wherever its library was loaded, and
   whether or not the compiler inlined it.
3. Crashes aren't grouped merely because they end in the same system function.
4. One bug is one group, across app versions and however deep it recursed.
5. Every report is counted in exactly one group, including those whose symbols couldn't be fetched.
6. A group's first build is the oldest build among its reports.
7. I'm never shown a ranking of only some of the reports.

## Other rules
- A report is its ID. If an ID is listed again, only its first listing counts.
- A report with no ID is unreadable, and is shown by its position in the list, as in `#12`. So is
  one whose ID has U+FFFD or half a surrogate pair. Either in a cursor ends the run with exit code 1.
- Of two groups the same size, the one that began in the newer build comes first, and then the one
  that was listed first. Unreadable reports come last.
- A group's stack is that of the first report listed from its oldest build.
- The app's frames "may only have started the thread" if no other frame of the collapsed stack lies
  between the innermost of them and `main`. If none of them is named `main`, any with no name counts
  as `main`. The same goes if they are fewer than three and no other frame lies between them.
- An overflow's cycle is the frames that recur and lie among the middle half of the calls to its most
  repeated frame. Of two that are repeated as often, that's the innermost. A cycle in the system's
  code is only taken for what overflowed if it's more than half of the stack.
- Where the system's frames have to match, a caller at an unknown address among them puts the report
  by itself, even if the address that crashed is unknown too.
- An address in no library, or in two whose listings differ, is shown as `?`. One between functions
  keeps its offset. Unknown callers collapse into one `?`, which is apart from that of the address
  that crashed.
- The offset shown for a return address is one less, so that it's inside the call.
- A library is known by its file name, without its folder. If its build ID is missing, all zeros or
  not hexadecimal, it gets no names, and its offsets only match within one build of the app.
- Functions with exactly the same range take the name that sorts first. Any other overlap at one
  depth, a backward range or another build's ID gets the whole table refused.
- An inlined function is only named if the table has a function at each depth outside it.
- A call is tried up to four times, and redirects aren't followed. A table that still fails isn't
  asked for again in that run. Nothing is kept between runs.
- A page that isn't JSON ends the run with exit code 1, even if the fault is one report's bad UTF-8.
- A page or a table may be up to 1 GiB. A cursor that comes round again ends the run with exit code 1.
