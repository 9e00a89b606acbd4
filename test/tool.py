"""Writes an event file and an attendance list, and runs the built program, $PROGRAM, on them."""
import os
import resource
import subprocess
from collections import namedtuple
from pathlib import Path

Topic = namedtuple("Topic", "name question", defaults=[""])
Table = namedtuple("Table", "seats is_accessible facilitator", defaults=[False, ""])
Needs = namedtuple("Needs", "access language", defaults=[False, ""])
Person = namedtuple("Person", "wishes needs", defaults=[(), Needs()])

# `people` has a Person for each name, `interpreters` a language for each name, and `spares` the
# number of cards that are ordered for each Needs. With no `print_in`, there's no such line.
Event = namedtuple(
    "Event", "rounds topics tables people interpreters spares print_in", defaults=[{}, {}, ""]
)


def line(start, accessible=False, **options):
    given = [f"{name}: {value}" for name, value in options.items() if value]
    return " | ".join([start] + ["accessible"] * accessible + given)


def event_file(event):
    lines = ["title: Test", f"rounds: {event.rounds}"]
    lines += [f"print in: {event.print_in}"] * bool(event.print_in)
    lines += [line(f"topic: {name}", question=question) for name, question in event.topics]
    for seats, is_accessible, facilitator in event.tables:
        lines.append(line(f"table: {seats}", is_accessible, facilitator=facilitator))
    for name, language in event.interpreters.items():
        lines.append(line(f"interpreter: {name}", language=language))
    for needs, count in event.spares.items():
        lines.append(line(f"spare cards: {count}", needs.access, language=needs.language))
    return "\n".join(lines)


def attendance_list(event):
    rows = ["name,topics,interpreter,accessible"]
    for name, (wishes, needs) in event.people.items():
        rows.append(f"{name},{';'.join(wishes)},{needs.language},{'yes' * needs.access}")
    return "\n".join(rows)


def run(event, out, keep=None, cpu_seconds=None):
    """Returns the report, once it has checked that the papers were written and that the exit code
    goes with the report. The run is killed if it uses up `cpu_seconds`."""
    Path("event.txt").write_text(event_file(event), encoding="utf-8")
    Path("people.csv").write_text(attendance_list(event), encoding="utf-8")
    command = [os.environ["PROGRAM"], "event.txt", "people.csv", "--out", out, "--replace"]
    command += ["--keep", keep] if keep else []

    def set_limit():
        if cpu_seconds:
            resource.setrlimit(resource.RLIMIT_CPU, (cpu_seconds, cpu_seconds))

    result = subprocess.run(command, capture_output=True, encoding="utf-8", preexec_fn=set_limit)
    assert result.returncode >= 0, f"killed, with a limit of {cpu_seconds} seconds"
    assert result.returncode == (1 if "SHORTAGES" in result.stdout else 0), result.stderr
    return result.stdout
