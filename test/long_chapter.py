#!/usr/bin/env python3
"""Runs the built program, $PROGRAM, on a long chapter, and checks its report by playing it back.

The simulated narrator misreads, skips, adds and repeats words, and one page is never recorded.
"""
import random
import sys

import playback
import prose

WORD_COUNT = int(sys.argv[1]) if len(sys.argv) > 1 else 20_000  # over two hours of speech
PAGE = 250
UNRECORDED_PAGE = 3

rng = random.Random(1)
script = prose.words(rng, WORD_COUNT)
has_stop = [rng.random() < 0.08 for _ in script]


def record(name, start, end):
    words, now = [], 500

    def say(text, pause):
        nonlocal now
        words.append({"text": text, "start_ms": now, "end_ms": now + 250})
        now += 250 + pause

    for at in range(start, end):
        luck = rng.random()
        if luck < 0.003:
            say("um", 100)
        elif luck < 0.006:
            for again in range(max(at - rng.randint(1, 8), start), at):
                say(script[again], 20)
        elif luck < 0.009:
            continue
        say("oops" if luck > 0.99 else script[at], 600 if has_stop[at] else rng.choice([-20, 0, 0, 30, 90]))

    day = f"2027-01-0{rng.randint(4, 6)}"
    return {"name": name, "day": day, "rejected": rng.random() < 0.1, "length_ms": now + 500, "words": words}


takes = {}
for page, top in enumerate(range(0, WORD_COUNT, PAGE)):
    bottom = min(top + PAGE, WORD_COUNT)
    for number in range(0 if page == UNRECORDED_PAGE else 6):
        start = top if number < 2 else rng.randrange(top, bottom)
        end = bottom if number < 2 else min(start + rng.randint(10, 150), bottom)
        takes[f"p{page}t{number}"] = record(f"p{page}t{number}", start, end)

chapter = playback.Chapter(script, has_stop, list(takes.values()))
report = playback.run(chapter)
faulty, old_score, new_score = playback.check(chapter, report)
playback.check_lead_in(chapter, report, 2000, playback.run(chapter, lead_in=2000))

# An edit that gave up could be reported truly, so check that nearly all that was recorded is used.
unrecorded = set(range(UNRECORDED_PAGE * PAGE, (UNRECORDED_PAGE + 1) * PAGE))
assert unrecorded <= faulty and len(faulty - unrecorded) < WORD_COUNT / 100, len(faulty)
assert new_score < old_score, (new_score, old_score)
