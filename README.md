# crashgroups
Pages through a crash server, names each report's addresses from the symbol table of the exact build
that crashed, and prints a ranked list of crash groups with the build where each first appeared.

    stet build
    python3 demo/run.py tmp/main

The demo runs it against two stand-in servers. Each group shows one report's stack, innermost first,
with a `*` on the frames that the whole group shares:

    7 reports in 4 groups

    1. 3 reports, SIGABRT, first seen in 2.3 (build 230)
       Report r3:
         abort (libsystem)
       * Price.round (Shop)
       * Cart.total (Shop)
       * Cart.onTap (Shop)
         run_loop (libsystem)
         main (Shop)

    2. 2 reports, stack_overflow, first seen in 2.4 (build 240)
       Report r4:
         malloc (libsystem)
       * Row.fit (Shop) x200
       * Menu.fit (Shop) x200

    3. 1 report, SIGABRT, first seen in 2.5 (build 250)
       Report r7:
       * abort (libsystem)
       * Shop+0x3f (build ID a250)
       * Shop+0x23f (build ID a250)
         run_loop (libsystem)
       * Shop+0x13f (build ID a250)
       Names are missing, so this crash may be in other groups too, and in older builds.

    4. 1 report, SIGABRT, first seen in 2.4 (build 240)
       Report r2:
         abort (libsystem)
       * Sync.save (Shop)
         run_loop (libsystem)
       * main (Shop)

    Missing symbol tables:
      Shop (build ID a250): the symbol server doesn't have it

## Running it
    CRASH_URL=https://crashes.example SYMBOL_URL=https://symbols.example tmp/main

If `CRASH_TOKEN` or `SYMBOL_TOKEN` is set, it's sent to that server as a bearer token, which needs
https unless the server is on this machine. `--json` prints JSON, which also lists each group's
reports. `--timeout 5m` gives each try at a page or a table longer than the usual minute.

| Exit code | Meaning |
|-|-|
| 0 | The list was printed. Any tables that the symbol server doesn't have are named at the end. |
| 1 | The crashes couldn't all be listed, so nothing was printed, or the output was lost. |
| 2 | An option or a setting is wrong. |
| 3 | The list was printed with every report, but some tables failed to load or were refused. |

## How crashes are grouped
Inlined functions get frames of their own, and a frame that recurs is kept only at its innermost
place. Crashes then share a group if they have the same `reason` and:

| The stack | What has to match |
|-|-|
| Usually | The three innermost frames of the app, by library and function |
| A `stack_overflow` | The app's functions in the cycle that filled the stack, in any order. If it has none, the other rows apply |
| The app's frames may only have started the thread, as `main` does. A frame with no name could be `main` | Those, and the system's frames above them |
| None of the app's frames | The whole stack, which has to have at least three frames |

If the system's frames have to match, and they recursed until the stack overflowed, their order and
the calls above the cycle are ignored.

A frame with no name only matches the same offset in the same build. A report that can't be read, or
whose stack says too little, is a group by itself. A group that's in doubt says why, and in the JSON
its `cautions` lists `not_comparable`, `names_missing` or `no_app_code`.

## What the servers send
`GET /crashes` returns the first page, and `GET /crashes?cursor=NEXT` each later one, until `next` is
missing, null or empty.

    {"next": "page-2", "crashes": [{
      "id": "r1", "app": {"version": "2.4", "build": 240}, "reason": "SIGABRT",
      "images": [{"name": "Shop", "build_id": "a240", "load_address": "0x100000000", "size": 4096, "system": false}],
      "frames": ["0x100000640", "0x100000340"]}]}

`frames` has the address that crashed and then each return address, without pointer tags. A later
build of the app has a higher `build`. Only `build_id` may be left out.

`GET /symbols/BUILD_ID`, with the ID in lower-case hexadecimal and no dashes, returns a table or a 404.

    {"build_id": "a240", "base_address": "0x0", "symbols": [
      {"name": "Cart.total", "start": "0x600", "end": "0x700"},
      {"name": "Price.round", "start": "0x620", "end": "0x660", "depth": 1}]}

A range leaves out its `end`. A function at `depth` 1 was inlined into the one at depth 0, and so on.
`base_address` is where the linker put the library's first byte. Both are 0 if they're left out.
Names are compared exactly, so they should be the qualified names from the source.

## What's proved, and what's only tested
The numbers are those of the rules in NOTES.md.

| Rule | Proved | Only tested |
|-|-|-|
| 1. The right table | A name only comes from a table with the build ID of the library that was loaded at that address. A build ID keeps all of its digits. A table that says it's another build's is refused. | Reading the JSON and its addresses. |
| 2. The right name | A table that can be read is refused only for another build's ID, a backward range or an overlap. Otherwise it keeps every range that holds code, and adds none. Each table that a page needs is loaded, or listed as missing, before that page is counted. An address, corrected for loading, gets the function that covers it and those inlined there, down to the first depth that has none. They're under their own library, innermost first, and in the order of the addresses. | The URL that's asked for, retries, and that a table which was accepted isn't then listed as missing. |
| 3. No false merges | Given which frames are a stack's cycle: which frames make up a cause, and when a report is by itself, as in the table above. Crashes share a cause only if they share a frame of the app, or a whole collapsed stack of three or more frames. If they share only `main`, or none of the app's frames has a name, the frames above those match too, unless it's an overflow with the app in its cycle. In an overflow of the system's code, those two rules leave out the order and the calls above the cycle. Where the system's frames have to match, an unknown caller among them leaves the report by itself. | Reading which libraries are the system's. Finding an overflow's cycle, and the calls above it. |
| 4. No false splits | Collapsing keeps each frame once, with its count, in the order of its innermost place. Except in an overflow, calling the same frames again doesn't change a cause. Overflows whose cycles have the same frames of the app have the same frames as their cause. No cause has two groups. | That the same cycle is found wherever the stack ran out, and that its frames are put in one order, so that those causes are equal. That one bug's addresses in several builds end up in one group. |
| 5. Each report once | Each report on any page is in exactly one ranked group, and the total is the sum of the groups. Counting a page puts each new ID in the group of its cause, counts nothing else, and moves no earlier report. The JSON has each group's count and reports. | Reading a report's ID, and that a damaged report doesn't spoil its page. The text output. |
| 6. The first build | A group's first build is the lowest among its reports, and the JSON has it. Larger groups rank first, then newer ones, and unreadable reports last. | The text output, which report is the example, and that other ties keep the order of the list. |
| 7. No partial list | Paging starts at the first page and follows each cursor. A list is printed only after a page with no cursor, and never if a page failed. | That good servers do get a list printed, that the cursor is put in the URL, that a damaged page is a failure, and the exit codes. |

The proofs are about calls that return, so they don't rule out a panic or running out of memory. The
stacks, cautions and missing tables in both outputs are only tested. Nothing can check that a table
has the right build ID on it, or that a report marks the right libraries as the system's.

The tests include failing servers, and two models on drawn input. One compiles known stacks to
addresses, with inlining, system tables, overflows, unknown frames and overlapping pages. The other
is a plain tally, which both outputs have to agree with. There's also a run on 100,000 reports. By
hand, a million reports of 30 frames each took 18 s of processor time and 300 MB. Every table stays in
memory until the end, at about 30 MB for 200,000 symbols.
