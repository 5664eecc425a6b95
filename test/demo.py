#!/usr/bin/env python3
# Runs the demo on the built program, and checks that it prints what README.md shows.
import os
import subprocess
import sys
import textwrap

top = os.path.join(os.path.dirname(os.path.abspath(__file__)), "..")
command = [sys.executable, "-B", os.path.join(top, "demo", "run.py"), os.environ["PROGRAM"]]
printed = subprocess.run(command, stdout=subprocess.PIPE, text=True, check=True).stdout
with open(os.path.join(top, "README.md")) as readme:
    assert textwrap.indent(printed, "    ") in readme.read(), printed
