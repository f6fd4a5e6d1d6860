"""Makes long scripts and takes, whose words are about as common as those of real prose."""
import itertools
import random

import playback

VOCABULARY = [f"w{rank}" for rank in range(5000)]
FREQUENCIES = list(itertools.accumulate(1 / rank for rank in range(1, 5001)))


def words(rng, count):
    return rng.choices(VOCABULARY, cum_weights=FREQUENCIES, k=count)


def with_restarts(script):
    """The narrator keeps rolling, but says sorry after each hundred words, and goes back six."""
    return [word for at in range(0, len(script), 100) for word in script[max(at - 6, 0) : at + 100] + ["sorry"]]


def chapter_in_one_take():
    """Returns a chapter of 20,000 words, all read in a take that's named "all", with restarts."""
    script = words(random.Random(1), 20_000)
    said = with_restarts(script)
    entries = [{"text": text, "start_ms": 300 * at, "end_ms": 300 * at + 250} for at, text in enumerate(said)]
    take = {"name": "all", "day": "2027-01-04", "rejected": False, "length_ms": 300 * len(said), "words": entries}
    return playback.Chapter(script, [False] * len(script), [take])
