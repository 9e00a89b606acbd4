#!/usr/bin/env python3
"""Times more revisions than test/speed.py can in a minute. Run it in an empty folder, with the
built program's path in $PROGRAM."""
import random
import sys
from pathlib import Path

sys.path.insert(0, str(Path(__file__).resolve().parent.parent / "test"))
from speed import FullRoom, check_drawn_revisions

rng = random.Random(1)
for rounds, topics in [(5, 6), (8, 8), (6, 9), (10, 10)]:
    check_drawn_revisions(FullRoom(rounds, topics), 8, rng)
