"""Runs the command against a few crashes of a made-up app: python3 demo/run.py PROGRAM [OPTIONS]"""
import sys

sys.dont_write_bytecode = True
from servers import image, run_against, symbol

# Each build lays its functions out differently. In 2.4, Price.round was inlined into Cart.total.
# Nobody uploaded the table of 2.5.
LAYOUTS = {
    230: ["main", "Price.round", "Cart.total", "Cart.onTap", "Menu.open", "Menu.fit", "Row.fit", "Sync.save"],
    240: ["Sync.save", "Row.fit", "Menu.fit", "Cart.onTap", "Menu.open", "main", "Cart.total"],
    250: ["Cart.total", "main", "Cart.onTap"],
}
SYSTEM = ["abort", "malloc", "run_loop"]


def table(build_id, names):
    symbols = [symbol(name, 0x100 * i, 0x100 * (i + 1)) for i, name in enumerate(names)]
    return {"build_id": build_id, "symbols": symbols}


TABLES = {"a230": table("a230", LAYOUTS[230]), "a240": table("a240", LAYOUTS[240]), "c1": table("c1", SYSTEM)}
TABLES["a240"]["symbols"].append(symbol("Price.round", 0x620, 0x660, depth=1))

CRASHES = [
    (240, "SIGABRT", "abort Cart.total Cart.onTap run_loop main"),
    (240, "SIGABRT", "abort Sync.save run_loop main"),
    (230, "SIGABRT", "abort Price.round Cart.total Cart.onTap run_loop main"),
    (240, "stack_overflow", "malloc" + " Row.fit Menu.fit" * 200),
    (240, "stack_overflow", "Menu.fit Row.fit " * 180),
    (240, "SIGABRT", "abort Cart.total Cart.onTap run_loop main"),
    (250, "SIGABRT", "abort Cart.total Cart.onTap run_loop main"),
]


def report(number):
    build, reason, stack = CRASHES[number]
    app, system = 0x1_0000_0000 + number * 0x4000, 0x7FFF_0000_0000 - number * 0x8000

    def address(name):
        start = system + 0x100 * SYSTEM.index(name) if name in SYSTEM else app + 0x100 * LAYOUTS[build].index(name)
        return hex(start + 0x40)

    return {
        "id": f"r{number + 1}",
        "app": {"version": f"2.{build // 10 % 10}", "build": build},
        "reason": reason,
        "images": [image("Shop", f"a{build}", app, 0x1000), image("libsystem", "c1", system, 0x1000, system=True)],
        "frames": [address(name) for name in stack.split()],
    }


def page_at(start):
    end = min(start + 3, len(CRASHES))
    return {"crashes": [report(i) for i in range(start, end)], "next": str(end) if end < len(CRASHES) else None}


if __name__ == "__main__":
    run = run_against(sys.argv[1:], page_at, TABLES)
    print(run.stdout, end="")
    sys.exit(run.returncode)
