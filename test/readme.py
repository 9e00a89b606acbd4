#!/usr/bin/env python3
"""Runs the examples in README.md with the built program, $PROGRAM, just as they're shown."""
import os
import re
import subprocess
import textwrap
from pathlib import Path

PROJECT = Path(__file__).resolve().parent.parent
README = (PROJECT / "README.md").read_text(encoding="utf-8")
BLOCKS = [textwrap.dedent(block) for block in re.findall(r"^    .*\n(?:\n?    .*\n)*", README, re.M)]


def shown(start):
    """Returns the one indented block that begins like this."""
    (block,) = [block for block in BLOCKS if block.startswith(start)]
    return block


def run(arguments):
    command = [os.environ["PROGRAM"], *arguments.split()]
    return subprocess.run(command, capture_output=True, encoding="utf-8", check=True).stdout


def main():
    Path("example").symlink_to(PROJECT / "example")
    fresh, revised = re.findall(r"^    out/table-cards (.*)", README, re.M)
    assert run(fresh).startswith(shown("Cabildo"))
    assert run(revised).endswith(shown("CHANGES"))
    mark = re.search(r'as in "(Plan .*?)"', README)[1]
    assert mark in Path("tmp/papers-2/reprints.html").read_text(encoding="utf-8")

    Path("event.txt").write_text(shown("title:"), encoding="utf-8")
    Path("people.csv").write_text(shown("name,"), encoding="utf-8")
    assert "No shortages." in run("event.txt people.csv --out small")


if __name__ == "__main__":
    main()
