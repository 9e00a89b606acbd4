#!/usr/bin/env python3
"""Checks that the built program, $PROGRAM, takes no longer over a small revision of a full room
than it took to plan that room. It compares processor time, which a busy machine hardly changes."""
import math
import os
import random
import re
import resource
import subprocess
from pathlib import Path


def run(event, rows, flags, limit=resource.RLIM_INFINITY):
    """Returns the report and the seconds that it took. The run is killed at the limit."""
    Path("event.txt").write_text("\n".join(event), encoding="utf-8")
    Path("people.csv").write_text("\n".join(["name,topics,interpreter,accessible", *rows]), "utf-8")
    before = os.times().children_user
    result = subprocess.run(
        [os.environ["PROGRAM"], "event.txt", "people.csv", "--replace", *flags],
        capture_output=True,
        encoding="utf-8",
        preexec_fn=lambda: resource.setrlimit(resource.RLIMIT_CPU, (limit, limit)),
    )
    assert result.returncode in [0, 1], result.stderr or f"still running after {limit} seconds"
    return result.stdout, os.times().children_user - before


class FullRoom:
    """Has 1,000 people and their 100 spare cards in 1,100 seats."""

    def __init__(self, rounds, topics):
        self.rounds = rounds
        self.event = ["title: T", f"rounds: {rounds}"]
        self.event += [f"topic: t{n + 1}" for n in range(topics)] + ["table: 11"] * 100
        self.rows = [f"P{n + 1},,," for n in range(1000)]
        _, self.seconds = run(self.event, self.rows, ["--out", "printed"])

    def revise(self, canceled, newcomers, interpreters):
        """Returns how many rounds people go without an interpreter, in all."""
        event = self.event + [f"interpreter: I{n + 1} | language: Kreyòl" for n in range(interpreters)]
        rows = [row for at, row in enumerate(self.rows) if at not in canceled] + newcomers
        flags = ["--keep", "printed", "--out", "revised"]
        report, seconds = run(event, rows, flags, limit=math.ceil(self.seconds) + 1)
        assert seconds <= self.seconds, (seconds, self.seconds)
        return sum(len(rounds.split(",")) for rounds in re.findall(r" in rounds? (.*?)\.", report))


def listeners(count):
    return [f"K{n + 1},,Kreyòl," for n in range(count)]


def check_drawn_revisions(room, count, rng):
    """With fewer interpreters than rounds, a listener often has to go without. Finding that no
    places for them would do better is what takes the time."""
    for _ in range(count):
        canceled = rng.sample(range(1000), rng.randint(1, 6))
        newcomers = listeners(rng.randint(2, 5)) + ["Zoe,,,"] * rng.randint(0, 1)
        interpreters = rng.randint(2, room.rounds - 1)
        print(room.rounds, "rounds:", canceled, newcomers, interpreters, flush=True)
        room.revise(canceled, newcomers, interpreters)


def main():
    room = FullRoom(rounds=5, topics=6)
    assert room.revise(range(6), listeners(4), interpreters=4) <= 16
    check_drawn_revisions(room, 8, random.Random(1))


if __name__ == "__main__":
    main()
