# crashgroups
Pages through a crash server, names each report's addresses from the symbol table of the exact build
that crashed, and prints a ranked list of crash groups with the build where each first appeared.

    stet build
    python3 demo/run.py tmp/main

The demo runs it against two stand-in servers. Each group shows one report's stack, innermost first,
with a `*` on the frames that the whole group shares:

    7 reports in 4 groups

    1. 3 reports, SIGABRT, first seen in 2.3 (build 230)
       Report r3:
         abort (libsystem)
       * Price.round (Shop)
       * Cart.total (Shop)
       * Cart.onTap (Shop)
         run_loop (libsystem)
         main (Shop)

    2. 2 reports, stack_overflow, first seen in 2.4 (build 240)
       Report r4:
         malloc (libsystem)
       * Row.fit (Shop) x200
       * Menu.fit (Shop) x200

    3. 1 report, SIGABRT, first seen in 2.5 (build 250)
       Report r7:
         abort (libsystem)
       * Shop+0x3f (build ID a250)
       * Shop+0x23f (build ID a250)
         run_loop (libsystem)
       * Shop+0x13f (build ID a250)
       Names are missing, so this crash may be in other groups too, and in older builds.

    4. 1 report, SIGABRT, first seen in 2.4 (build 240)
       Report r2:
         abort (libsystem)
       * Sync.save (Shop)
         run_loop (libsystem)
       * main (Shop)

    Missing symbol tables:
      Shop (build ID a250): the symbol server doesn't have it

## Running it
    CRASH_URL=https://crashes.example SYMBOL_URL=https://symbols.example tmp/main

If `CRASH_TOKEN` or `SYMBOL_TOKEN` is set, it's sent to that server as a bearer token, which needs
https unless the server is on this machine. `--json` prints JSON, which also lists each group's
reports. `--timeout 5m` gives each try at a page or a table longer than the usual minute.

| Exit code | Meaning |
|-|-|
| 0 | The list was printed. Any tables that the symbol server doesn't have are named at the end. |
| 1 | The crashes couldn't all be listed, so nothing was printed, or the output was lost. |
| 2 | An option or a setting is wrong. |
| 3 | The list was printed with every report, but some tables failed to load or were refused. |

## How crashes are grouped
Inlined functions get frames of their own, and a frame that recurs is kept only at its innermost
place. Crashes then share a group if they have the same `reason` and:

| The stack | What has to match |
|-|-|
| Usually | The three innermost frames of the app, by library and function |
| A `stack_overflow` | The app's functions that recur, in any order |
| The app's frames may only have started the thread, as `main` does | Those, and the system's frames above them |
| None of the app's frames | The whole stack, which has to have at least three frames |

A frame with no name only matches the same offset in the same build. A report that can't be read, or
whose stack says too little, is a group by itself.

## What the servers send
`GET /crashes` returns the first page, and `GET /crashes?cursor=NEXT` each later one, until `next` is
missing, null or empty.

    {"next": "page-2", "crashes": [{
      "id": "r1", "app": {"version": "2.4", "build": 240}, "reason": "SIGABRT",
      "images": [{"name": "Shop", "build_id": "a240", "load_address": "0x100000000", "size": 4096, "system": false}],
      "frames": ["0x100000640", "0x100000340"]}]}

`frames` has the address that crashed and then each return address, without pointer tags. A later
build of the app has a higher `build`. Only `build_id` may be left out.

`GET /symbols/BUILD_ID`, with the ID in lower-case hexadecimal and no dashes, returns a table or a 404.

    {"build_id": "a240", "base_address": "0x0", "symbols": [
      {"name": "Cart.total", "start": "0x600", "end": "0x700"},
      {"name": "Price.round", "start": "0x620", "end": "0x660", "depth": 1}]}

A range leaves out its `end`. A function at `depth` 1 was inlined into the one at depth 0, and so on.
`base_address` is where the linker put the library's first byte. Both are 0 if they're left out.
Names are compared exactly, so they should be the qualified names from the source.

## What's proved, and what's only tested
Proved:
- A function's name only comes from a table with the build ID of the library that was loaded at that
  address, and from a range that covers the address once it's corrected for loading.
- A lookup in a table finds the function at an address and each one that's inlined there.
- Collapsing recursion keeps each frame exactly once, with the number of times that it occurred.
- Two crashes get the same cause only if they share a frame of the app, or if their whole collapsed
  stacks are the same and have at least three frames.
- Each report on a page is counted, and each ID that's counted is in exactly one ranked group.
- A group's first build is the lowest among its reports, and no group ranks below a smaller one.

Only tested: paging, retries, reading the JSON and its build IDs, fetching the tables that are needed
and using them, telling the app's frames from the system's, that one bug stays in one group across
builds, and the output. The tests include failing servers, a model that compiles known stacks to
addresses, and a run on 100,000 reports. By hand, a million reports of 30 frames each took 18 s of
processor time and 300 MB.
