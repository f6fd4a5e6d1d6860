#!/usr/bin/env python3
"""Runs the built program, $PROGRAM, on a long chapter that's recorded in a single take.

The narrator keeps rolling, and goes back a few words after each fumble.
"""
import itertools
import random
import time

import playback
from playback import clock, latest_take

SENTENCE = 12  # words, where the matcher is timed

rng = random.Random(1)
vocabulary = [f"w{rank}" for rank in range(5000)]
frequencies = list(itertools.accumulate(1 / rank for rank in range(1, 5001)))


def prose(word_count):
    return rng.choices(vocabulary, cum_weights=frequencies, k=word_count)


def with_restarts(script, every):
    return [word for at in range(0, len(script), every) for word in script[max(at - 6, 0) : at + every] + ["sorry"]]


script = prose(20_000)
said = with_restarts(script, 100)
words = [{"text": text, "start_ms": 300 * at, "end_ms": 300 * at + 250} for at, text in enumerate(said)]
take = {"name": "all", "day": "2027-01-04", "rejected": False, "length_ms": 300 * len(said), "words": words}

chapter = playback.Chapter(script, [False] * len(script), [take])
report = playback.run(chapter, timeout=60)  # It needs a few seconds.
assert "To rerecord\nNothing.\n" in report, report
playback.check(chapter, report)

# The recognizer gets every word wrong. The editor mends half of them one at a time, and the rest by
# their spelling, and rejects each "sorry".
misheard = [{**word, "text": "x" + word["text"]} for word in words]
rejected_stretches = [(word["start_ms"] - 20, word["end_ms"] + 20) for word in words if word["text"] == "sorry"]
notes = [f"fix all {clock(word['start_ms'])} = {word['text']}" for word in words[::2]]
notes += [f"always x{text} = {text}" for text in sorted(set(said))]
notes += [f"reject all {clock(start)}-{clock(end)}" for start, end in rejected_stretches]
random.Random(2).shuffle(notes)
report = playback.run(chapter._replace(takes=[{**take, "words": misheard}]), notes, timeout=60)
assert "To rerecord\nNothing.\n" in report, report
playback.check(chapter._replace(rejected_stretches={"all": rejected_stretches}), report)


def seconds_to_match(said):
    began = time.process_time()
    latest_take.match(script, range(0, len(script), SENTENCE), said)
    return time.process_time() - began


# However a take is broken up, it's about as much work as a clean one of its length.
script = prose(10_000)
pages = [script[at : at + 100] for at in range(0, len(script), 100)]
sentences = [script[at : at + SENTENCE] for at in range(0, len(script), SENTENCE)]
broken_takes = {
    "restarts": with_restarts(script, 100),
    "pages from last to first": [word for page in reversed(pages) for word in page],
    "one page again and again": pages[0] * len(pages),
    "sentences in any order": [word for sentence in rng.sample(sentences, len(sentences)) for word in sentence],
    "a mark after each word": [key for word in script for key in (word, "")],
    "another chapter": prose(len(script)),
}

clean = seconds_to_match(script)
ratios = {name: round(seconds_to_match(said) / clean, 1) for name, said in broken_takes.items()}
assert max(ratios.values()) < 8, ratios
