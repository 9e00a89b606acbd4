#!/usr/bin/env python3
"""Checks that the built program, $PROGRAM, leaves no more of a shortage than it has to, in rooms
with up to six interpreters. The rooms are tight, since any layout will do for a loose one."""
import functools
import random
import re
from collections import Counter, namedtuple

import tool
from tool import Event, Needs, Person, Table, Topic

Room = namedtuple("Room", "tables interpreters people spares")
LANGUAGES = ["Mapudungun", "Kreyòl", "LSCh", "Aymara", "Quechua", "Rapanui"]


def full_room(rng, tables, interpreter_count):
    """Fills every seat with someone whom it suits, so that a seating with no shortage exists."""
    languages = LANGUAGES[: rng.randint(3, 6)]
    spoken = [[] for _ in tables]
    places = [(at, language) for at in range(len(tables)) for language in languages]
    rng.shuffle(places)
    for at, language in places:
        if sum(map(len, spoken)) < interpreter_count and len(spoken[at]) < tables[at].seats // 2:
            spoken[at].append(language)

    guests = []
    for table, offered in zip(tables, spoken):
        others = rng.choices(offered or [""], k=table.seats - 2 * len(offered))
        for language in offered + others:
            guests.append(Needs(table.is_accessible and rng.random() < 0.5, language))
    interpreters = sum(spoken, [])
    rng.shuffle(interpreters)
    rng.shuffle(guests)
    spare_count = rng.choice([0, len(guests) // 3])
    return Room(tables, interpreters, guests[spare_count:], guests[:spare_count])


def spoil(rng, room):
    """Makes one change to a full room, which often leaves a shortage that can't be avoided."""
    at = rng.randrange(len(room.tables))
    seats, is_accessible, _ = room.tables[at]
    needs = Needs(rng.random() < 0.5, rng.choice(room.interpreters + [""]))
    change = rng.choice(["seats", "access", "person", "spare"])
    if change == "seats":
        room.tables[at] = Table(seats - 1, is_accessible)
    elif change == "access":
        room.tables[at] = Table(seats, not is_accessible)
    elif change == "person":
        room.people[0] = needs
    else:
        room.spares.append(needs)


def least_shortage(room, most_unmet):
    """Returns the fewest unmet needs of any seating with at most `most_unmet`, and then the least
    worth of the spare cards that it leaves out. A card that's made for a need is worth two."""
    guests = room.people + room.spares
    impossible = (float("inf"), 0)

    # A table is (free seats, is accessible, languages). Each guest tries every one, with and
    # without bringing an idle interpreter. One whom nobody brings would only take up a seat.
    @functools.cache
    def seat(at, tables, idle, unmet_left):
        if unmet_left < 0:
            return impossible
        if at == len(guests):
            return (0, 0)

        access, language = guests[at]
        is_spare = at >= len(room.people)
        best = impossible
        if is_spare:
            unmet, loss = seat(at + 1, tables, idle, unmet_left)
            best = (unmet, loss + (2 if access or language else 1))
        for place, (free, is_accessible, spoken) in enumerate(tables):
            choices = [(free - 1, spoken, idle)]
            if language in idle and language not in spoken:
                brought = idle.index(language)
                rest = idle[:brought] + idle[brought + 1 :]
                choices.append((free - 2, tuple(sorted(spoken + (language,))), rest))
            for left, heard, still_idle in choices:
                lacks = (access and not is_accessible) + (language not in heard + ("",))
                if left < 0 or (is_spare and lacks):
                    continue
                after = tables[:place] + ((left, is_accessible, heard),) + tables[place + 1 :]
                with_room = tuple(sorted(table for table in after if table[0] > 0))
                unmet, loss = seat(at + 1, with_room, still_idle, unmet_left - lacks)
                best = min(best, (unmet + lacks, loss))
        return best

    tables = tuple((seats, is_accessible, ()) for seats, is_accessible, _ in room.tables)
    return seat(0, tables, tuple(sorted(room.interpreters)), most_unmet)


def reported_shortage(room):
    """Runs the program for one round, and returns what it reports in `least_shortage`'s terms."""
    event = Event(
        rounds=1,
        topics=[Topic("Agua")],
        tables=room.tables,
        people={f"Person {n}": Person(needs=needs) for n, needs in enumerate(room.people)},
        interpreters={f"I{n}": language for n, language in enumerate(room.interpreters)},
        spares={Needs(): 0, **Counter(room.spares)},  # With no order, there'd be the usual ones.
    )
    report = tool.run(event, out="papers")

    unmet = len(re.findall(r"^- Person \d+ has no ", report, re.M))
    short = re.findall(r"^- Spare cards(.*): (\d+) asked for, (\d+) seated", report, re.M)
    loss = sum((int(asked) - int(seated)) * (2 if needs else 1) for needs, asked, seated in short)
    assert ("SHORTAGES" in report) == bool(unmet or loss)
    return unmet, loss


def random_tables(rng, count, most_seats):
    return [Table(rng.randint(2, most_seats), rng.random() < 0.4) for _ in range(count)]


def main():
    # README.md promises the best layout for up to five tables, or any number of three kinds.
    for seed in range(1000):
        rng = random.Random(seed)
        if seed % 2:
            tables = random_tables(rng, rng.randint(2, 5), most_seats=10)
        else:
            tables = rng.choices(random_tables(rng, 3, most_seats=10), k=rng.randint(6, 9))
        room = full_room(rng, tables, rng.choice([4, 5, 6, 6]))
        assert reported_shortage(room) == (0, 0), room

    for seed in range(200):
        rng = random.Random(seed)
        count, most_seats = rng.choice([(2, 9), (3, 7), (4, 5), (5, 4)])
        room = full_room(rng, random_tables(rng, count, most_seats), rng.choice([4, 5, 6, 6]))
        spoil(rng, room)
        reported = reported_shortage(room)
        assert reported == least_shortage(room, most_unmet=reported[0]), (reported, room)


if __name__ == "__main__":
    main()
