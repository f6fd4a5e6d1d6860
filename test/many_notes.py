#!/usr/bin/env python3
"""Runs the built program, $PROGRAM, on a long take whose recognizer got every word wrong.

The editor mends half of them one at a time, and the rest by their spelling, and rejects each "sorry".
"""
import random

import playback
import prose
from playback import clock

chapter = prose.chapter_in_one_take()
[take] = chapter.takes
words = take["words"]
misheard = [{**word, "text": "x" + word["text"]} for word in words]
rejected = [(word["start_ms"] - 20, word["end_ms"] + 20) for word in words if word["text"] == "sorry"]

notes = [f"fix all {clock(word['start_ms'])} = {word['text']}" for word in words[::2]]
notes += [f"always x{text} = {text}" for text in sorted({word["text"] for word in words})]
notes += [f"reject all {clock(start)}-{clock(end)}" for start, end in rejected]
random.Random(2).shuffle(notes)

report = playback.run(chapter._replace(takes=[{**take, "words": misheard}]), notes, timeout=60)
assert "To rerecord\nNothing.\n" in report, report
playback.check(chapter._replace(rejected_stretches={"all": rejected}), report)
