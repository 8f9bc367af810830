#!/usr/bin/env python3
"""Runs the built program, $PROGRAM, on the first example in README.md."""
import json
import os
import re
import textwrap

from harness import Run, main, read

TOP = os.path.dirname(os.path.dirname(os.path.abspath(__file__)))


def is_shown(text, readme):
    return textwrap.indent(text, "    ") in readme


def without_times_or_ports(text):
    return re.sub(r"[ \d]\d\.\d{3}s|=\d+", "#", text)


def test_the_example_runs_as_shown():
    readme, source = read(f"{TOP}/README.md"), read(f"{TOP}/example/hello.json")
    assert is_shown(source, readme)
    stack = json.loads(source)
    output = Run(stack["tests"]["hello"], stack["services"], name="hello").finish()
    assert is_shown(without_times_or_ports(output), without_times_or_ports(readme)), output


main()
