#!/usr/bin/env python3
"""Revises random plans again and again with the built program, $PROGRAM. It keeps the papers as an
organizer would, doing only what the changes say, and compares them with each revised plan's."""
import html
import random
import re
import unicodedata
from pathlib import Path

import papers
import tool
from papers import LANGUAGES, PAGES, drawn_person, say, texts
from tool import Table

KINDS = ["Withdraw card", "Withdraw spare card", "New card", "Replace card", "Replace rosters"]
MARK = r", revisi[oó]n \d+"


def read(*paths):
    """Returns each card and sheet under its title."""
    source = "".join(Path(path).read_text(encoding="utf-8") for path in paths)
    found = re.findall(r"<section.*?</section>", source, re.S)
    titled = {html.unescape(re.search(r"<h1>(.*?)</h1>", paper)[1]): paper for paper in found}
    assert len(titled) == len(found)
    return titled


def whole_plan(folder):
    return read(*(Path(folder, name) for name in PAGES))


def contents(folder):
    return {path.name: path.read_bytes() for path in Path(folder).iterdir()}


def next_list(rng, event, spare_count, turn, need_rate):
    """There are never more newcomers than cancellations and spare cards, and often just as many."""
    staying = rng.choice([1, 0.9, 0.6])
    rows = [row for row in event.people.items() if rng.random() < staying]
    rows = [(name, drawn_person(rng, event.topics, need_rate) if rng.random() < 0.05 else person)
            for name, person in rows]
    room = len(event.people) - len(rows) + rng.choice([0, 0, spare_count])
    for n in range(max(rng.choice([room, room, room // 2]), not rows)):
        # Some of these names differ only by an accent, and sort alike.
        name = f"Ñusta {'eé'[n % 2]} {turn}.{n // 2}"
        rows.append((name, drawn_person(rng, event.topics, need_rate)))
    rng.shuffle(rows)
    return event._replace(people=dict(rows))


def next_interpreters(rng, event, turn):
    """Some cancel, send a colleague or change their language, and others step in."""
    staying = rng.choice([1, 0.7, 0.3])
    lines = []
    for n, (name, language) in enumerate(event.interpreters.items()):
        if rng.random() < staying:
            lines.append((name, language))
        else:
            colleague = f"Elisa <{turn}0{n:03}>"
            lines += rng.choice([[], [(colleague, language)], [(name, rng.choice(LANGUAGES))]])
    lines += [(f"Elisa <{turn}1{n:03}>", rng.choice(LANGUAGES)) for n in range(rng.choice([0, 0, 2]))]
    rng.shuffle(lines)
    return event._replace(interpreters=dict(lines))


def listed_changes(report):
    if report.endswith("\n\nNo changes to print.\n"):
        return []
    changes = [line.split(": ", 1) for line in report.split("\n\nCHANGES\n")[1].splitlines()]

    def order(change):
        kind, what = change
        if kind in ["Withdraw spare card", "Replace rosters"]:
            return KINDS.index(kind), int(what.removeprefix("table "))
        return KINDS.index(kind), unicodedata.normalize("NFD", what.lower()).encode("ascii", "ignore")

    assert changes and changes == sorted(changes, key=order)
    return changes


def substance(paper):
    """Leaves out its marks, and the order in which its heading names the interpreters."""
    return [sorted(text.split(" · ")) for text in texts(re.sub(MARK, "", paper))]


def follow(event, changes, in_hand, reprints, mark):
    """Does as the changes say. Each is needed, and together they use up the reprints."""
    for kind, what in changes:
        title = what
        if kind == "Withdraw spare card":
            title = f"{say(event, 'Spare')} {what}"
        elif kind == "Replace rosters":
            title = f"{say(event, 'Table')} {what.removeprefix('table ')}"
        old = "" if kind == "New card" else in_hand.pop(title)
        if not kind.startswith("Withdraw"):
            assert title not in in_hand
            new = in_hand[title] = reprints.pop(title)
            assert substance(new) != substance(old)
            marks = 1 + event.rounds if kind == "Replace rosters" else 1
            assert sum(text.endswith(mark) for text in texts(new)) == marks
    assert not reprints


def check_rules_of_a_fresh_plan(event, report, code, folder, withdrawn, is_restaffed):
    pages = {name: re.sub(MARK, "", page) for name, page in papers.read_pages(folder).items()}
    papers.check_papers(
        event, report, pages, code, withdrawn, is_revised=True, is_restaffed=is_restaffed
    )


def check(rng, event, turns, need_rate, is_restaffed=False):
    code = papers.code_in(tool.run(event, out="0"))
    in_hand, revision, withdrawn = whole_plan("0"), 1, []
    for turn in range(1, turns + 1):
        printed, folder = str(turn - 1), str(turn)
        before, untouched, earlier = dict(in_hand), contents(printed), event
        if not is_restaffed or rng.random() < 0.5:
            event = next_list(rng, event, len(read(f"{printed}/spare-cards.html")), turn, need_rate)
        if is_restaffed:
            event = next_interpreters(rng, event, turn)
        report = tool.run(event, keep=printed, out=folder)
        assert contents(printed) == untouched

        changes = listed_changes(report)
        revision += bool(changes)
        assert report.startswith(f"Test (plan {code}{f', revision {revision}' * (revision > 1)})\n")
        word = "revision" if event.print_in == "English" else "revisión"
        follow(event, changes, in_hand, read(f"{folder}/reprints.html"), f"{code}, {word} {revision}")
        assert in_hand == whole_plan(folder)

        gone = [html.escape(f"{who} ({what})") for who, what in earlier.interpreters.items()
                if event.interpreters.get(who) != what]
        assert not any(who in paper for who in gone for paper in in_hand.values())
        for name, person in event.people.items():
            same_needs = name in earlier.people and earlier.people[name].needs == person.needs
            if same_needs and 'class="warning"' not in before[name]:
                assert (in_hand[name] == before[name]) != any(who in before[name] for who in gone)

        withdrawn += [int(what) for kind, what in changes if kind == "Withdraw spare card"]
        check_rules_of_a_fresh_plan(event, report, code, folder, withdrawn, is_restaffed)


def main():
    for seed in range(60):
        print("seed", seed)
        rng = random.Random(seed)
        tables = [Table(rng.randint(2, 9), rng.random() < 0.4) for _ in range(rng.randint(1, 8))]
        count = max(1, sum(table.seats for table in tables) - rng.choice([0, 1, 5, 15]))
        print_in = rng.choice(["English", "Spanish"])
        event = papers.random_event(rng, print_in, tables, count, rng.randint(0, 6), need_rate=0.15)
        check(rng, event, turns=4, need_rate=0.15)
        check(rng, event, turns=4, need_rate=0.15, is_restaffed=True)

    print("2,000 people")
    rng = random.Random(5)
    tables = [Table(rng.choice([8, 10, 12]), rng.random() < 0.1) for _ in range(240)]
    event = papers.random_event(rng, "", tables, 2000, interpreter_count=30, need_rate=0.05)
    check(rng, event, turns=2, need_rate=0.05)
    check(rng, event, turns=1, need_rate=0.05, is_restaffed=True)


if __name__ == "__main__":
    main()
