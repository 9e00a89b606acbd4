#!/usr/bin/env python3
"""Runs the built program, $PROGRAM, on random consultations and on a very large one, and checks
the rules in NOTES.md against nothing but its input and the papers that it prints."""
import html
import random
import re
from collections import Counter, defaultdict, namedtuple
from pathlib import Path

import tool
from tool import Event, Needs, Person, Table, Topic

Stop = namedtuple("Stop", "round table topic notes")
Row = namedtuple("Row", "name notes next_table")
PAGES = ["route-cards.html", "spare-cards.html", "facilitator-packs.html"]
LANGUAGES = ["Mapudungun", "Kreyòl", "LSCh", "Aymara"]

# The wording is repeated here, so that a phrase that's wrong or untranslated fails.
SPANISH = {
    "Spare": "Reserva",
    "Name": "Nombre",
    "Round": "Ronda",
    "Table": "Mesa",
    "Topic": "Tema",
    "Interpreter": "Intérprete",
    "Accessible table": "Mesa accesible",
    "No accessible table": "Falta mesa accesible",
    "No interpreter": "Falta intérprete",
    "Please tell the organizers": "Avise a la organización",
    "Facilitator": "Facilita",
    "Seats": "Asientos",
    "Present": "Asiste",
    "Next table": "Mesa siguiente",
    "Note sheet": "Hoja de notas",
    "of": "de",
    "Notes taken by": "Toma notas",
    "Agreements": "Acuerdos",
    "Disagreements": "Desacuerdos",
    "Proposals": "Propuestas",
}


def say(event, phrase):
    return phrase if event.print_in == "English" else SPANISH[phrase]


def drawn_person(rng, topics, need_rate):
    wishes = rng.sample([topic.name for topic in topics], rng.randint(0, len(topics)))
    language = rng.choice(LANGUAGES) if rng.random() < need_rate else ""
    return Person(wishes, Needs(access=rng.random() < need_rate, language=language))


def random_event(rng, print_in, tables, people_count, interpreter_count, need_rate):
    rounds = rng.randint(1, 5)
    names = [f"Región & <agua> {n}" for n in range(rounds + rng.choice([0, 0, 1, 4]))]
    topics = [Topic(name, question=f"¿{name}?") for name in names]
    tables = [table._replace(facilitator=f"Rosa {n}") for n, table in enumerate(tables, 1)]
    people = {
        f"Ñusta O'Ryan <{n}>": drawn_person(rng, topics, need_rate) for n in range(people_count)
    }
    interpreters = {f"Elisa <{n}>": rng.choice(LANGUAGES) for n in range(interpreter_count)}
    spares = Counter({Needs(): people_count // 10, Needs(access=True, language="LSCh"): 1})
    spares[Needs(language=rng.choice(LANGUAGES + [""]), access=rng.random() < 0.5)] += 2
    return Event(rounds, topics, tables, people, interpreters, spares, print_in)


def code_in(report):
    return re.match(r"Test \(plan (\w+)\)", report)[1]


def read_pages(folder):
    """Returns the source of the cards and the packs, under each file's name."""
    return {name: Path(folder, name).read_text(encoding="utf-8") for name in PAGES}


def texts(source):
    """Returns what a reader sees between one tag and the next."""
    return [html.unescape(text) for text in re.split(r"<[^>]*>", source) if text.strip()]


def table_rows(source):
    return [texts(row) for row in re.findall(r"<tr>(.*)</tr>", source)]


def sections(event, page, code):
    """Returns each card or sheet of a page, once it has checked and removed the banner."""
    head, *found = re.split(r"<section[^>]*>", page)
    assert f'<html lang="{"en" if event.print_in == "English" else "es"}">' in head
    parts = [section.split("</header>") for section in found]
    assert all(texts(banner) == ["Test", f"Plan {code}"] for banner, _ in parts)
    return [body for _, body in parts]


def read_cards(event, page, code):
    """Returns each card's name and stops."""
    cards = []
    for card in sections(event, page, code):
        columns, *rows = table_rows(card)
        assert columns == [say(event, phrase) for phrase in ["Round", "Table", "Topic"]]
        stops = [Stop(int(r), int(t), topic, notes) for r, t, topic, *notes in rows]
        cards.append((texts(card)[0], stops))
    return cards


def read_table_heading(event, source):
    """Returns the table's number and its interpreters."""
    title, facilitator, facts = texts(source)
    number = int(title.removeprefix(say(event, "Table")))
    assert facilitator == f"{say(event, 'Facilitator')}: Rosa {number}"

    table, names = event.tables[number - 1], re.findall(r"Elisa <\d+>", facts)
    expected = [f"{say(event, 'Seats')}: {table.seats}"]
    expected += [say(event, "Accessible table")] * table.is_accessible
    assert facts.split(" · ") == expected + [interpreter_note(event, who) for who in names]
    return number, names


def check_roster_head(event, source, table, number, code):
    """Whatever page a row is on, the head that's repeated there says whose it is."""
    head = re.search(r"<table>\s*<thead>(.*)</thead>", source, re.S)
    assert head and table_rows(head[1]) == [
        [f"{say(event, 'Table')} {table} · {say(event, 'Round')} {number} · Plan {code}"],
        [say(event, phrase) for phrase in ["Present", "Name", "Next table"]],
    ]


def read_packs(event, page, code):
    """Returns the rows for each (round, table, topic), and each table's interpreters. Checks that
    a table's rosters are followed by the note sheets whose numbers they give."""
    parts = sections(event, page, code)
    packs = [parts[at : at + event.rounds + 1] for at in range(0, len(parts), event.rounds + 1)]
    rosters, interpreters, sheets = {}, {}, []
    for first_page, *note_sheets in packs:
        heading, *rounds = first_page.split('<div class="roster">')
        table, names = read_table_heading(event, heading)
        interpreters[table] = names
        for roster, note_sheet in zip(rounds, note_sheets, strict=True):
            title = rf"{say(event, 'Round')} (\d+): (.*) \({say(event, 'Note sheet')} (\d+)\)"
            number, topic, sheet = re.fullmatch(title, texts(roster)[0]).groups()
            check_roster_head(event, roster, table, number, code)
            rows = table_rows(roster.split("</thead>")[1])
            session = (int(number), table, topic)
            rosters[session] = sorted(
                Row(name.rstrip(": _"), notes, next_table) for _, name, *notes, next_table in rows
            )
            check_note_sheet(event, note_sheet, session, sheet, len(packs) * event.rounds)
            sheets.append(int(sheet))
    assert sheets == list(range(1, len(rosters) + 1))
    return rosters, interpreters


def check_note_sheet(event, source, session, sheet, sheet_count):
    """It has these words and no others, so it names no participant."""
    number, table, topic = session
    assert texts(source) == [
        f"{say(event, 'Note sheet')} {sheet} {say(event, 'of')} {sheet_count}",
        f"{say(event, 'Table')} {table} · {say(event, 'Round')} {number}",
        f"{say(event, 'Facilitator')}: Rosa {table}",
        f"{say(event, 'Notes taken by')}:",
        f"{say(event, 'Topic')}: {topic}",
        f"¿{topic}?",
        *(say(event, phrase) for phrase in ["Agreements", "Disagreements", "Proposals"]),
    ]


def interpreter_note(event, who):
    return f"{say(event, 'Interpreter')}: {who} ({event.interpreters[who]})"


def promised(event, stops):
    """Returns the needs that a spare card says that it meets."""
    notes = " ".join(note for stop in stops for note in stop.notes)
    language = next((language for language in LANGUAGES if language in notes), "")
    return Needs(say(event, "Accessible table") in notes, language)


def notes_and_lacks(event, needs, table, interpreters):
    """Returns the notes that someone should have at a table, and what they lack there."""
    notes, lacks, advice = [], [], say(event, "Please tell the organizers")
    if needs.access and event.tables[table - 1].is_accessible:
        notes.append(say(event, "Accessible table"))
    elif needs.access:
        notes.append(f"{say(event, 'No accessible table')}. {advice}.")
        lacks.append("accessible table")
    helpers = [who for who in interpreters[table] if event.interpreters[who] == needs.language]
    notes += [interpreter_note(event, who) for who in helpers]
    if needs.language and not helpers:
        notes.append(f"{say(event, 'No interpreter')} ({needs.language}). {advice}.")
        lacks.append(f"{needs.language} interpreter")
    return notes, lacks


def check_spares(event, spares, report, withdrawn):
    """The cards are numbered, and each one that was ordered is either printed or reported."""
    numbers = [n for n in range(1, len(spares) + len(withdrawn) + 1) if n not in withdrawn]
    numbered = [f"{say(event, 'Spare')} {n}" for n in numbers]
    assert [name for name, _ in spares] == numbered
    printed = Counter(promised(event, stops) for _, stops in spares)
    assert printed <= event.spares
    expected = []
    for kind in event.spares - printed:
        words = ", ".join(["accessible"] * kind.access + [kind.language] * bool(kind.language))
        label = f"Spare cards ({words})" if words else "Spare cards"
        expected.append(f"- {label}: {event.spares[kind]} asked for, {printed[kind]} seated.")
    assert re.findall(r"^- Spare cards.*", report, re.M) == expected


def check_room_setup(event, rosters, interpreters, report, is_restaffed):
    """The report sends the interpreters and the topics to the tables that the packs do."""
    if is_restaffed:  # The packs may have an earlier list's order.
        listed = list(event.interpreters)
        interpreters = {at: sorted(names, key=listed.index) for at, names in interpreters.items()}
    setup = re.findall(r"^Table (\d+): (.*)\n  (.*)", report, re.M)
    assert [int(table) for table, _, _ in setup] == list(range(1, len(event.tables) + 1))
    agendas = defaultdict(list)
    for _, table, topic in sorted(rosters):
        agendas[table].append(topic)
    for table, facts, agenda in setup:
        assert re.findall(r"Elisa <\d+>", facts) == interpreters.get(int(table), [])
        assert agenda == (" > ".join(agendas[int(table)]) or "not needed")
    idle = re.findall(r"^(Elisa <\d+>) .* has no table\.", report, re.M)
    assert sorted(sum(interpreters.values(), idle)) == sorted(event.interpreters)


def check_lone_sitters(event, rosters, report):
    """The report calls someone alone just if their roster has no other participant."""
    expected = []
    for (number, table, _), rows in sorted(rosters.items()):
        names = [row.name for row in rows if row.name in event.people]
        if len(names) == 1:
            expected.append(f"Alone in round {number}: {names[0]}, at table {table}")
    assert re.findall(r"^Alone.*", report, re.M) == expected


def check(event):
    report = tool.run(event, out="papers")
    check_papers(event, report, read_pages("papers"), code_in(report))


def check_papers(
    event, report, pages, code, withdrawn_spares=(), is_revised=False, is_restaffed=False
):
    """The pages mustn't have revision marks."""
    cards = read_cards(event, pages["route-cards.html"], code)
    spares = read_cards(event, pages["spare-cards.html"], code)
    rosters, interpreters = read_packs(event, pages["facilitator-packs.html"], code)
    assert sorted(name for name, _ in cards) == sorted(event.people)
    check_spares(event, spares, report, withdrawn_spares)
    check_room_setup(event, rosters, interpreters, report, is_restaffed)
    check_lone_sitters(event, rosters, report)

    seated, shortages = defaultdict(list), defaultdict(list)
    for name, stops in cards + spares:
        assert [stop.round for stop in stops] == list(range(1, event.rounds + 1))
        assert len({stop.topic for stop in stops} & {topic.name for topic in event.topics}) == event.rounds
        needs = event.people[name].needs if name in event.people else promised(event, stops)
        next_tables = [str(stop.table) for stop in stops[1:]] + ["–"]
        for stop, next_table in zip(stops, next_tables):
            notes, lacks = notes_and_lacks(event, needs, stop.table, interpreters)
            assert stop.notes == notes, (name, stop)
            seated[stop.round, stop.table, stop.topic].append(Row(name, notes, next_table))
            for need in lacks:
                shortages[name, need].append(str(stop.round))

    if is_revised:  # A table stays open though everyone has left it.
        rosters = {session: rows for session, rows in rosters.items() if rows}
    assert rosters == {session: sorted(rows) for session, rows in seated.items()}
    for (_, table, _), rows in rosters.items():
        assert len(rows) + len(interpreters[table]) <= event.tables[table - 1].seats
    reported = re.findall(r"^- (Ñusta .*) has no (.*) in rounds? ([\d, ]+)\.", report, re.M)
    assert shortages == {(name, need): rounds.split(", ") for name, need, rounds in reported}
    assert ("SHORTAGES" in report) == (bool(shortages) or len(spares) < event.spares.total())


def main():
    for seed in range(40):
        # With no "print in" line, the papers are in Spanish.
        for print_in in ["English", "Spanish" if seed % 2 else ""]:
            print("seed", seed, print_in)
            rng = random.Random(seed)
            tables = [Table(rng.randint(2, 9), rng.random() < 0.4) for _ in range(rng.randint(1, 8))]
            count = max(1, sum(table.seats for table in tables) - rng.choice([0, 1, 5, 15]))
            check(random_event(rng, print_in, tables, count, rng.randint(0, 6), need_rate=0.15))

    print("5,000 people")
    rng = random.Random(5)
    tables = [Table(rng.choice([8, 10, 12]), rng.random() < 0.1) for _ in range(600)]
    check(random_event(rng, "", tables, 5000, interpreter_count=30, need_rate=0.05))


if __name__ == "__main__":
    main()
