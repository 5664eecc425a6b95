# Notes

## Open questions
- **What do the two servers speak?** SPEC.md names no protocol, so README.md defines a small JSON one.
- **What does "share a cause" mean?** Here it's the same kind of crash in the same three innermost
  functions of the app. Where a stack says too little for that, the program splits and doesn't merge.
- **Is a group's first build the oldest one, or the one that reported first?** Here it's the lowest
  build number, since that's where to look for the change that caused it.

## Rules that must always hold
1. An address is never named from another build's table.
2. The name that I see is the function that was running, wherever its library was loaded, and
   whether or not the compiler inlined it.
3. Crashes aren't grouped merely because they end in the same system function.
4. One bug is one group, across app versions and however deep it recursed.
5. Every report is counted in exactly one group, including those whose symbols couldn't be fetched.
6. A group's first build is the oldest build among its reports.
7. I'm never shown a ranking of only some of the reports.
