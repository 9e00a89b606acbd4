#!/usr/bin/env python3
"""Runs the built program, $PROGRAM, on random consultations and on a very large one, and checks
the rules in NOTES.md against nothing but its input and the papers that it prints."""
import os
import random
import re
import subprocess
from collections import Counter, defaultdict, namedtuple
from pathlib import Path

Table = namedtuple("Table", "seats is_accessible")
Person = namedtuple("Person", "wishes language needs_access")
Event = namedtuple("Event", "rounds topic_count tables interpreters people spares")
LANGUAGES = ["Mapudungun", "Kreyòl", "LSCh", "Aymara"]


def random_event(rng, tables, people_count, interpreter_count, need_rate):
    rounds = rng.randint(1, 5)
    topic_count = rounds + rng.choice([0, 0, 1, 4])
    people = {
        f"Person {n}": Person(
            wishes=rng.sample(range(topic_count), rng.randint(0, topic_count)),
            language=rng.choice(LANGUAGES) if rng.random() < need_rate else "",
            needs_access=rng.random() < need_rate,
        )
        for n in range(people_count)
    }
    interpreters = {f"Interpreter {n}": rng.choice(LANGUAGES) for n in range(interpreter_count)}
    return Event(rounds, topic_count, tables, interpreters, people, spares=people_count // 10)


def run(event):
    lines = ["title: Test", "print in: English", f"rounds: {event.rounds}"]
    lines += [f"topic: Topic {n}" for n in range(event.topic_count)]
    lines += [f"table: {t.seats}" + " | accessible" * t.is_accessible for t in event.tables]
    lines += [f"interpreter: {who} | language: {what}" for who, what in event.interpreters.items()]
    lines += [f"spare cards: {event.spares}", "spare cards: 1 | accessible | language: LSCh"]
    rows = ["name,topics,interpreter,accessible"]
    for name, person in event.people.items():
        wishes = ";".join(f"Topic {n}" for n in person.wishes)
        rows.append(f"{name},{wishes},{person.language},{'yes' * person.needs_access}")
    Path("event.txt").write_text("\n".join(lines), encoding="utf-8")
    Path("people.csv").write_text("\n".join(rows), encoding="utf-8")
    command = [os.environ["PROGRAM"], "event.txt", "people.csv", "--out", "papers"]
    return subprocess.run(command, capture_output=True, encoding="utf-8")


def sections(name):
    return Path("papers", name).read_text(encoding="utf-8").split("<section")[1:]


def read_cards(name):
    """Returns each card's name, and its (round, table, topic, notes) rows."""
    row = r'<td>(\d+)</td><td class="table">(\d+)</td><td>([^<]*)(.*)</td>'
    return [
        (
            re.search(r"<h1>(.*)</h1>", card)[1],
            [(int(r), int(t), topic, notes) for r, t, topic, notes in re.findall(row, card)],
        )
        for card in sections(name)
    ]


def read_packs():
    """Returns the names for each (round, table, topic), and each table's interpreters."""
    rosters, interpreters, sheets = {}, {}, []
    for page in sections("facilitator-packs.html"):
        if sheet := re.search(r"<h1>Note sheet (\d+) of", page):
            sheets.append(int(sheet[1]))
            continue
        heading, *rounds = page.split('<div class="roster">')
        table = int(re.search(r"<h1>Table (\d+)", heading)[1])
        interpreters[table] = re.findall(r"Interpreter \d+", heading)
        for roster in rounds:
            number, topic = re.search(r"<h2>Round (\d+): (.*) \(", roster).groups()
            rosters[int(number), table, topic] = sorted(re.findall(r"☐</td><td>([^<:]*)", roster))
    assert sheets == list(range(1, len(rosters) + 1))
    return rosters, interpreters


def check(event):
    result = run(event)
    assert result.returncode == (1 if "SHORTAGES" in result.stdout else 0), result.stderr
    cards, spares = read_cards("route-cards.html"), read_cards("spare-cards.html")
    rosters, interpreters = read_packs()
    assert sorted(name for name, _ in cards) == sorted(event.people)
    assert len(spares) == event.spares + 1 or "- Spare cards" in result.stdout
    assert set(Counter(sum(interpreters.values(), [])).values()) <= {1}

    seated, shortages = defaultdict(list), defaultdict(list)
    for name, rows in cards + spares:
        assert [row[0] for row in rows] == list(range(1, event.rounds + 1))
        assert len({row[2] for row in rows}) == event.rounds
        promises = "".join(row[3] for row in rows)
        person = event.people.get(name) or Person([], "LSCh" * bool(promises), bool(promises))
        for number, table, topic, _ in rows:
            seated[number, table, topic].append(name)
            spoken = [event.interpreters[who] for who in interpreters[table]]
            if person.needs_access and not event.tables[table - 1].is_accessible:
                shortages[name, "accessible table"].append(str(number))
            if person.language and person.language not in spoken:
                shortages[name, f"{person.language} interpreter"].append(str(number))

    assert rosters == {session: sorted(names) for session, names in seated.items()}
    for (_, table, _), names in rosters.items():
        assert len(names) + len(interpreters[table]) <= event.tables[table - 1].seats
    reported = re.findall(r"^- (Person \d+) has no (.*) in rounds? ([\d, ]+)\.", result.stdout, re.M)
    assert shortages == {(name, need): rounds.split(", ") for name, need, rounds in reported}


def main():
    for seed in range(40):
        print("seed", seed)
        rng = random.Random(seed)
        tables = [Table(rng.randint(2, 9), rng.random() < 0.4) for _ in range(rng.randint(1, 8))]
        people_count = max(1, sum(table.seats for table in tables) - rng.choice([0, 1, 5, 15]))
        check(random_event(rng, tables, people_count, rng.randint(0, 6), need_rate=0.15))

    print("5,000 people")
    rng = random.Random(5)
    tables = [Table(rng.choice([8, 10, 12]), rng.random() < 0.1) for _ in range(600)]
    check(random_event(rng, tables, 5000, interpreter_count=30, need_rate=0.05))


if __name__ == "__main__":
    main()
