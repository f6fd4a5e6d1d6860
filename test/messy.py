"""Makes short and messy chapters, for the scripts that play back their reports."""
import re

import playback

# Overlaps, both sides of each limit in the score and of the one for a silence, and a wait that passes a minute.
PAUSES_MS = [-50, -50, -1, 0, 0, 1, 7, 150, 294, 299, 300, 601, 2001, 3000, 3001, 59_000]
DAYS = ["2026-12-31", "2027-01-04", "9999-01-01"]

# Each of these has to be in some report, or the chapters are too tame to check it.
KINDS_OF_LINE = [
    r"^\d+ +t\d",
    r"^\d+-\d+ +t\d.* … ",
    r"^\d+-\d+ +\(rerecord\)",
    r"^Changes of day +[1-9] +[1-9]",
    r"^The old edit isn't valid: the cut before",
    r"^The old edit isn't valid: its last cut",
    r"^Nothing\.",
    r"^Words \d+-\d+ \(line [2-9]",
    r"^  misread: ",
    r"^  missing: .* … ",
    r'^Before word \d+: cut out "um"',
    r"^Before word \d+: cut out .*\[breath\]",
    r"^Before word \d+: cut out .* … ",
    r"^(Before word \d+:) cut out .*\n\1 cut out ",
    r"^Before word \d+: silence of 0:03\.001",
    r"^Before word \d+: cut out .*\n.*: silence of .*\n.*: cut out ",
    r"^Takes that match nothing",
]

# What a take may have after a word. The long ones are on both sides of the limit for a whole quote.
ASIDES = [["um"], ["[breath]"], ["[breath]", "um"], ["um", "[click]"], list("abcdefghi"), list("abcdefghij")]


def record(rng, name, script):
    start = rng.choice([0, rng.randrange(len(script))])
    end = rng.choice([len(script), rng.randint(start, len(script))])
    said = ["pickup"] if rng.random() < 0.4 else []
    for at in range(start, end):
        right, misread, skipped = [script[at]], ["oops"], []
        added, repeated = [script[at]] + rng.choice(ASIDES), script[max(at - 2, 0) : at + 1]
        said += rng.choices([right, misread, skipped, added, repeated], weights=[30, 4, 1, 3, 1])[0]
    if rng.random() < 0.4:
        said.append("sorry")
    return timed(rng, name, said)


def timed(rng, name, said):
    words, now = [], rng.choice([0, 100, 500])
    for text in said:
        start_ms = now + rng.choice(PAUSES_MS) if words else now
        now = start_ms + 200
        words.append({"text": text, "start_ms": start_ms, "end_ms": now})

    length_ms = now + rng.choice([0, 100, 500])
    return {"name": name, "day": rng.choice(DAYS), "rejected": rng.random() < 0.15, "length_ms": length_ms, "words": words}


def messy_chapter(rng):
    script = [f"w{rng.randrange(40)}" for _ in range(rng.randint(1, 30))]
    takes = [record(rng, f"t{number}", script) for number in range(rng.randint(0, 4))]
    return playback.Chapter(script, [rng.random() < 0.2 for _ in script], takes)


def relay_chapter(rng):
    """One take breaks off where the other picks up, so there's speech on both sides of a splice."""
    script, cut = [f"w{rng.randrange(40)}" for _ in range(12)], rng.randint(4, 8)
    takes = [timed(rng, "t0", script[:cut] + ["sorry"]), timed(rng, "t1", ["pickup"] + script[cut:])]
    return playback.Chapter(script, [False] * len(script), [{**take, "rejected": False} for take in takes])


def makers(messy_count=300):
    """Returns a function for each chapter, which makes it from a source of random numbers."""
    return [messy_chapter] * messy_count + [relay_chapter] * 30


def check_every_kind_of_line(reports):
    printed = "".join(reports)
    unseen = [kind for kind in KINDS_OF_LINE if not re.search(kind, printed, re.M)]
    assert not unseen, unseen
