#!/usr/bin/env python3
"""Times the stand-in's matching. However a take is broken up, it's about as much work as a clean one."""
import random
import time

import prose
from playback import latest_take

SENTENCE = 12  # words
PAGE = 100


def seconds_to_match(script, said):
    began = time.process_time()
    latest_take.match(script, range(0, len(script), SENTENCE), said)
    return time.process_time() - began


def broken_takes(rng, script):
    pages = [script[at : at + PAGE] for at in range(0, len(script), PAGE)]
    sentences = [script[at : at + SENTENCE] for at in range(0, len(script), SENTENCE)]
    return {
        "restarts": prose.with_restarts(script),
        "pages from last to first": [word for page in reversed(pages) for word in page],
        "one page again and again": pages[0] * len(pages),
        "sentences in any order": [word for sentence in rng.sample(sentences, len(sentences)) for word in sentence],
        "a mark after each word": [key for word in script for key in (word, "")],
        "another chapter": prose.words(rng, len(script)),
    }


def main():
    rng = random.Random(1)
    script = prose.words(rng, 10_000)
    clean = seconds_to_match(script, script)
    takes = broken_takes(rng, script)
    ratios = {name: round(seconds_to_match(script, said) / clean, 1) for name, said in takes.items()}
    assert max(ratios.values()) < 8, ratios


if __name__ == "__main__":
    main()
