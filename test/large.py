#!/usr/bin/env python3
# Runs the built program on 100,000 reports, a table of half a million symbols (over 30 MB), and a
# stack that's 200,000 frames deep in a process with 500 libraries.
import json
import os
import sys

sys.dont_write_bytecode = True
sys.path.insert(0, os.path.join(os.path.dirname(os.path.abspath(__file__)), "..", "demo"))
from servers import image, run_against, symbol

PAGES, PAGE_SIZE, BUGS, FUNCTIONS = int(os.environ.get("PAGES", 100)), 1000, 1000, 500_000
SIZE = FUNCTIONS * 16


def start_of(function, build):
    return 16 * (function if build == 1 else FUNCTIONS - 1 - function)


# Build 3 has no table.
tables = {
    f"a{build}": {
        "build_id": f"a{build}",
        "symbols": [symbol(f"f{i}", start_of(i, build), start_of(i, build) + 16) for i in range(count)],
    }
    for build, count in [(1, FUNCTIONS), (2, BUGS + 30)]
}


def report(id, build, load, reason, functions, others=()):
    return {
        "id": id,
        "app": {"version": f"1.{build}", "build": build},
        "reason": reason,
        "images": [*others, image("App", f"a{build}", load, SIZE)],
        "frames": [hex(load + start_of(function, build) + 8) for function in functions],
    }


def page_at(page):
    if page == PAGES:
        others = [image(f"lib{i}", f"b{i}", (i + 1) << 20, 4096, system=True) for i in range(500)]
        return {"crashes": [report("deep", 1, 1 << 63, "stack_overflow", [7, 8] * 100_000, others)]}
    crashes = [
        report(f"{page}-{i}", 3 - page % 3, (page * PAGE_SIZE + i) << 12, "SIGSEGV", range(i % BUGS, i % BUGS + 30))
        for i in range(PAGE_SIZE)
    ]
    return {"crashes": crashes, "next": str(page + 1)}


run = run_against([os.environ["PROGRAM"], "--json"], page_at, tables, int(os.environ["PORT"]))
assert run.returncode == 0, run.returncode
found = json.loads(run.stdout)

unnamed = len(range(0, PAGES, 3))
expected = [(PAGES - unnamed, 1)] * BUGS + [(unnamed, 3)] * BUGS + [(1, 1)]
assert [(group["count"], group["first_seen"]["build"]) for group in found["groups"]] == expected
ids = [id for group in found["groups"] for id in group["reports"]]
assert found["report_count"] == len(ids) == len(set(ids)) == PAGES * PAGE_SIZE + 1
assert [(frame["function"], frame["times"]) for frame in found["groups"][-1]["stack"]] == [("f7", 100_000), ("f8", 100_000)]
assert [table["build_id"] for table in found["missing_tables"]] == ["a3"]
