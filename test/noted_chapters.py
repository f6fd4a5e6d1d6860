#!/usr/bin/env python3
"""Runs the built program, $PROGRAM, on short and messy chapters that have an editor's notes."""
import random
import re
import sys

import playback
from playback import clock
from short_chapters import CHAPTER_COUNT, KINDS_OF_LINE, messy_chapter


def stretches(rng, take):
    """Returns some to reject. Most of them begin or end at a word's edge, or just beside one."""
    edges = [0, take["length_ms"]] + [word[edge] for word in take["words"] for edge in ("start_ms", "end_ms")]
    times = sorted({ms + nudge for ms in edges for nudge in (-100, -1, 0, 1, 100) if 0 <= ms + nudge <= take["length_ms"]})
    starts = rng.sample(range(len(times) - 1), min(rng.randint(0, 4), len(times) - 1))
    return [(times[at], rng.choice(times[at + 1 : at + 8])) for at in starts]


reports = ""
for seed in range(CHAPTER_COUNT):
    rng = random.Random(seed)
    chapter = messy_chapter(rng)
    chapter = chapter._replace(barred={take["name"]: stretches(rng, take) for take in chapter.takes})
    notes = [f"reject {name} {clock(start)}-{clock(end)}" for name, bars in chapter.barred.items() for start, end in bars]
    report = playback.run(chapter, notes)
    try:
        playback.check(chapter, report)
        rng.shuffle(notes)
        assert playback.run(chapter, notes) == report, "the order of the notes matters"
    except Exception:
        print(f"The report on chapter {seed} is wrong.\n{chapter}\n{notes}\n{report}", file=sys.stderr)
        raise
    reports += report

unseen = [kind for kind in KINDS_OF_LINE if not re.search(kind, reports, re.M)]
assert not unseen, unseen
