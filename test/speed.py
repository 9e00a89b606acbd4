#!/usr/bin/env python3
"""Checks that the built program, $PROGRAM, takes no longer over a small revision of a full room
than it took to plan that room. It compares processor time, which a busy machine hardly changes."""
import math
import os
import random
import re

import tool
from tool import Event, Needs, Person, Table, Topic


def timed_run(event, **options):
    """Returns the report and the seconds that it took."""
    before = os.times().children_user
    report = tool.run(event, **options)
    return report, os.times().children_user - before


class FullRoom:
    """Has 1,000 people and their 100 spare cards in 1,100 seats."""

    def __init__(self, rounds, topics):
        self.rounds = rounds
        self.event = Event(
            rounds,
            topics=[Topic(f"t{n + 1}") for n in range(topics)],
            tables=[Table(11)] * 100,
            people={f"P{n + 1}": Person() for n in range(1000)},
        )
        _, self.seconds = timed_run(self.event, out="printed")

    def revise(self, canceled, newcomers, interpreters):
        """Returns how many rounds people go without an interpreter, in all."""
        staying = [row for at, row in enumerate(self.event.people.items()) if at not in canceled]
        event = self.event._replace(
            people=dict(staying + newcomers),
            interpreters={f"I{n + 1}": "Kreyòl" for n in range(interpreters)},
        )
        limit = math.ceil(self.seconds) + 1
        report, seconds = timed_run(event, keep="printed", out="revised", cpu_seconds=limit)
        assert seconds <= self.seconds, (seconds, self.seconds)
        return sum(len(rounds.split(",")) for rounds in re.findall(r" in rounds? (.*?)\.", report))


def listeners(count):
    return [(f"K{n + 1}", Person(needs=Needs(language="Kreyòl"))) for n in range(count)]


def check_drawn_revisions(room, count, rng):
    """With fewer interpreters than rounds, a listener often has to go without. Finding that no
    places for them would do better is what takes the time."""
    for _ in range(count):
        canceled = rng.sample(range(1000), rng.randint(1, 6))
        newcomers = listeners(rng.randint(2, 5)) + [("Zoe", Person())] * rng.randint(0, 1)
        interpreters = rng.randint(2, room.rounds - 1)
        print(room.rounds, "rounds:", canceled, list(dict(newcomers)), interpreters, flush=True)
        room.revise(canceled, newcomers, interpreters)


def main():
    room = FullRoom(rounds=5, topics=6)
    assert room.revise(range(6), listeners(4), interpreters=4) <= 16
    check_drawn_revisions(room, 8, random.Random(1))


if __name__ == "__main__":
    main()
