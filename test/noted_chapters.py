#!/usr/bin/env python3
"""Runs the built program, $PROGRAM, on short and messy chapters that have an editor's notes.

Each take is also corrected by hand, as README.md and NOTES.md say. That has to give the same report, which is
then played back. A lead-in has to change just where its clips start.
"""
import collections
import random
import sys
from concurrent.futures import ThreadPoolExecutor

import messy
import playback
from playback import clock

# These are at and beside the pauses in messy.py, and the halves that a clip keeps.
LEAD_INS_MS = [0, 1, 100, 150, 151, 299, 300, 301, 400, 601, 1000, 1001, 2000]


def stretches(rng, take):
    """Returns some to reject. Most of them begin or end at a word's edge, or just beside one."""
    edges = [0, take["length_ms"]] + [word[edge] for word in take["words"] for edge in ("start_ms", "end_ms")]
    times = sorted({ms + nudge for ms in edges for nudge in (-100, -1, 0, 1, 100) if 0 <= ms + nudge <= take["length_ms"]})
    starts = rng.sample(range(len(times) - 1), min(rng.randint(0, 4), len(times) - 1))
    return [(times[at], rng.choice(times[at + 1 : at + 8])) for at in starts]


def joined(entries, text):
    return {"text": text, "start_ms": entries[0]["start_ms"], "end_ms": entries[-1]["end_ms"]}


def said(entries):
    return tuple(word for entry in entries for word in entry["text"].split())


def has_long_pause(entries):
    return any(right["start_ms"] - left["end_ms"] > 3000 for left, right in zip(entries, entries[1:]))


def has_mark(entries):
    return any("[" in entry["text"] for entry in entries)


def batches(rng, entries, sizes):
    at = 0
    while at < len(entries):
        size = rng.choice(sizes)
        yield entries[at : at + size]
        at += size


def with_compounds(rng, entries):
    listed = []
    for batch in batches(rng, entries, [1] * 9 + [2]):
        listed += batch if has_mark(batch) else [joined(batch, " ".join(said(batch)))]
    return listed


def with_commas(rng, entries):
    listed = list(entries)
    for _ in entries[::5]:
        times = {edge: rng.choice(entries)[edge] for edge in ("start_ms", "end_ms")}
        listed.insert(rng.randint(0, len(listed)), {"text": ",", **times})
    return listed


def split_up(entries):
    return [{**entry, "text": word} for entry in entries for word in entry["text"].split()]


def new_text(rng, script):
    at = rng.randrange(len(script))
    return rng.choice([script[at], " ".join(script[at : at + 2]), "oops", "[cough]"])


def choose_phrases(rng, chapter):
    """Returns the new text for some runs of words, which often overlap, or end inside an entry."""
    phrases = {}
    for take in chapter.takes:
        words = split_up(take["words"])
        for at in range(len(words)):
            run = words[at : at + rng.randint(1, 3)]
            is_in_script = f" {' '.join(said(run))} " in f" {' '.join(chapter.script)} "
            if not has_mark(run) and not is_in_script and rng.random() < 0.2:
                phrases[said(run)] = new_text(rng, chapter.script)
    return phrases


def fix_some(rng, script, take, used):
    """Returns some fixes, and each entry after them with whether it's a fix's. Counts them in `used`."""
    fixes, entries = [], []
    for batch in batches(rng, take["words"], [1, 1, 2, 3]):
        if has_long_pause(batch) or rng.random() < 0.9:
            entries += [(entry, False) for entry in batch]
            continue

        text, place = new_text(rng, script), clock(batch[0]["start_ms"])
        if len(batch) > 1:
            later = [word["start_ms"] for word in take["words"] if word["start_ms"] > batch[-1]["start_ms"]]
            next_ms = min(later, default=take["length_ms"])
            place += "-" + clock(rng.choice([batch[-1]["start_ms"] + 1, next_ms]))
        fixes.append(f"fix {take['name']} {place} = {text}")
        entries.append((joined(batch, text), True))
        used["fix", len(batch)] += 1
    return fixes, entries


def replace_phrases(entries, phrases, used):
    """Returns the entries as the phrases leave them. Counts the runs in `used`."""

    def is_run(size):
        run = [entry for entry, _ in entries[:size]]
        is_fixed = any(is_fixed for _, is_fixed in entries[:size])
        return said(run) in phrases and not (is_fixed or has_mark(run) or has_long_pause(run))

    corrected = []
    while entries:
        size = max(filter(is_run, range(1, len(entries) + 1)), default=0)
        run = [entry for entry, _ in entries[:size]]
        corrected.append(joined(run, phrases[said(run)]) if run else entries[0][0])
        entries = entries[max(size, 1) :]
        used["always", size] += 1
    return corrected


def with_words(chapter, words_of):
    return chapter._replace(takes=[{**take, "words": words_of(take)} for take in chapter.takes])


def correct_by_hand(rng, chapter, used):
    """Returns some `always` and `fix` notes, and the chapter as they leave it."""
    phrases = choose_phrases(rng, chapter)
    notes, takes = [f"always {' '.join(words)} = {text}" for words, text in phrases.items()], []
    for take in chapter.takes:
        fixes, entries = fix_some(rng, chapter.script, take, used)
        notes += fixes
        takes.append({**take, "words": replace_phrases(entries, phrases, used)})
    return notes, chapter._replace(takes=takes)


def checked_report(seed, make_chapter, used, starts):
    """Counts the corrections by verb and size in `used`, and why clips start where they do in `starts`."""
    rng = random.Random(seed)
    chapter = with_words(make_chapter(rng), lambda take: with_compounds(rng, take["words"]))
    rejected = {take["name"]: stretches(rng, take) for take in chapter.takes}
    chapter = chapter._replace(rejected_stretches=rejected)
    rejects = [f"reject {name} {clock(start)}-{clock(end)}" for name in rejected for start, end in rejected[name]]
    corrections, by_hand = correct_by_hand(rng, chapter, used)
    notes = rejects + corrections

    listed = with_words(chapter, lambda take: with_commas(rng, take["words"]))
    shuffled = list(notes)
    rng.shuffle(shuffled)
    lead_in = rng.choice(LEAD_INS_MS)
    runs = [(listed, notes), (by_hand, rejects), (listed, shuffled), (listed, shuffled, None, lead_in)]
    with ThreadPoolExecutor() as pool:  # Most of a run is Python's start.
        report, by_hand_report, shuffled_report, led_in_report = pool.map(lambda run: playback.run(*run), runs)

    try:
        assert by_hand_report == report, "correcting by hand gives another report"
        split = with_words(by_hand, lambda take: split_up(take["words"]))
        playback.check(split, report)
        assert shuffled_report == report, "the order of the notes matters"
        starts.update(playback.check_lead_in(split, report, lead_in, led_in_report))
    except Exception:
        print(f"The report on chapter {seed} is wrong.\n{listed}\n{notes}\n{shuffled}\n{report}", file=sys.stderr)
        raise
    return report


def main():
    makers = messy.makers(int(sys.argv[1])) if len(sys.argv) > 1 else messy.makers()
    used, starts = collections.Counter(), collections.Counter()
    reports = [checked_report(seed, make_chapter, used, starts) for seed, make_chapter in enumerate(makers)]

    messy.check_every_kind_of_line(reports)
    assert all(used[verb, size] > 20 for verb in ("fix", "always") for size in (1, 2, 3)), used
    assert all(starts[reason] > 5 for reason in ("as it was", "in full", "take's start", "word", "stretch")), starts


if __name__ == "__main__":
    main()
