"""Plays back the edit list that the built program prints, and works out the rest of its report again.

This is written from README.md and NOTES.md. It knows the input files and the printed text, and
asks the old module itself for the old edit. An edit is a list with a (take, word) pair of indexes
for each script word, or None for a missing one.
"""
import itertools
import json
import os
import re
import subprocess
import sys
import tempfile
from typing import NamedTuple

sys.path.append(os.path.join(os.path.dirname(os.path.abspath(__file__)), "..", "studio"))
import latest_take


class Chapter(NamedTuple):
    script: list  # plain words, each its own key
    has_stop: list  # whether each word ends its sentence, and with it its line
    takes: list  # as in the takes file
    rejected_stretches: dict = {}  # for a take's name, the (start, end) of each stretch that the notes reject

    def quote(self, numbers):
        return " ".join(self.script[at] + "." * self.has_stop[at] for at in numbers)

    def excerpt(self, numbers):
        return shorten([self.quote([at]) for at in numbers])

    def heard(self, source):
        return self.takes[source[0]]["words"][source[1]]

    def is_right(self, edit, at):
        return edit[at] is not None and self.heard(edit[at])["text"] == self.script[at]

    def pause_before(self, take, word):
        words = self.takes[take]["words"]
        end = words[word]["start_ms"] if word < len(words) else self.takes[take]["length_ms"]
        return end - (words[word - 1]["end_ms"] if word > 0 else 0)

    def stretches(self, take):
        return self.rejected_stretches.get(self.takes[take]["name"], [])

    def has_rejected(self, take, start, end):
        return any(max(start, since) < min(end, until) for since, until in self.stretches(take))

    def opening_pause(self, take, word):
        start = self.heard((take, word))["start_ms"]
        return min([self.pause_before(take, word)] + [start - end for _, end in self.stretches(take) if end <= start])

    def closing_pause(self, take, word):
        end = self.heard((take, word))["end_ms"]
        return min([self.pause_before(take, word + 1)] + [start - end for start, _ in self.stretches(take) if start >= end])

    def plays_on(self, left, right):
        if not (left and right):
            return left == right
        if right != (left[0], left[1] + 1):
            return False
        return not self.has_rejected(left[0], self.heard(left)["end_ms"], self.heard(right)["start_ms"])


def run(chapter, notes=None, timeout=None, lead_in=None):
    """Returns the program's report on the chapter. Each run has a folder of its own for its files."""
    files = {
        "script": "".join(word + (".\n" if stop else " ") for word, stop in zip(chapter.script, chapter.has_stop)),
        "takes": json.dumps(chapter.takes),
    }
    command = [os.environ["PROGRAM"], "script", "takes"]
    if notes is not None:
        files["notes"] = "\n".join(notes)
        command += ["--notes", "notes"]
    if lead_in is not None:
        command += ["--lead-in", str(lead_in)]

    with tempfile.TemporaryDirectory(dir=".") as folder:
        for name, text in files.items():
            with open(os.path.join(folder, name), "w") as file:
                file.write(text)
        return subprocess.run(command, cwd=folder, check=True, capture_output=True, encoding="utf-8", timeout=timeout).stdout


def runs(numbers, kind):
    return [list(group) for _, group in itertools.groupby(numbers, kind)]


def shorten(words):
    return " ".join(words if len(words) <= 9 else words[:4] + ["…"] + words[-4:])


def key(word):
    """A mark's key is empty, and a plain word is its own."""
    return "" if word["text"].startswith("[") else word["text"]


def numbered(numbers):
    return f"{numbers[0] + 1}-{numbers[-1] + 1}" if len(numbers) > 1 else f"{numbers[0] + 1}"


def clock(ms):
    return f"{ms // 60_000}:{ms % 60_000 / 1000:06.3f}"


def milliseconds(text):
    minutes, seconds, ms = re.fullmatch(r"(\d+):([0-5]\d)\.(\d\d\d)", text).groups()
    return int(minutes) * 60_000 + int(seconds) * 1000 + int(ms)


def cells(lines):
    return [re.split(r" {2,}", line.strip()) for line in lines]


def pieces(chapter, edit):
    """Returns the script words of each clip or gap."""
    breaks = [not chapter.plays_on(left, right) for left, right in zip(edit, edit[1:])]
    piece_of = list(itertools.accumulate(breaks, initial=0))
    return runs(range(len(edit)), lambda at: piece_of[at])


def play(chapter, rows):
    """Returns the edit that's heard, going by each row's take and times alone."""
    names = [take["name"] for take in chapter.takes]
    edit, played = [], []
    for row in rows:
        numbers, name, cut_in, cut_out, text = row
        if name == "(rerecord)":
            assert cut_in == cut_out == "-", row
            sources = [None] * (int(numbers.split("-")[-1]) - len(edit))
        else:
            sources = play_clip(chapter, names.index(name), milliseconds(cut_in), milliseconds(cut_out))

        played.append(list(range(len(edit), len(edit) + len(sources))))
        assert (numbers, text) == (numbered(played[-1]), chapter.excerpt(played[-1])), row
        edit += sources

    assert len(edit) == len(chapter.script)
    assert played == pieces(chapter, edit), "a clip or a gap is printed in two rows"
    return edit


def play_clip(chapter, take, cut_in, cut_out):
    words = chapter.takes[take]["words"]
    clip = (chapter.takes[take]["name"], cut_in, cut_out)
    assert not chapter.takes[take]["rejected"] and not chapter.has_rejected(take, cut_in, cut_out), clip
    assert not any(word["start_ms"] < cut < word["end_ms"] for word in words for cut in (cut_in, cut_out)), clip

    inside = [index for index, word in enumerate(words) if cut_in <= word["start_ms"] < cut_out]
    assert words[inside[0]]["start_ms"] - cut_in == min(chapter.opening_pause(take, inside[0]) // 2, 1000), clip
    assert cut_out - words[inside[-1]]["end_ms"] == min(chapter.closing_pause(take, inside[-1]) // 2, 1000), clip
    return [(take, index) for index in inside]


def cuts(chapter, edit):
    """Yields, for both ends of each clip, the script word that comes next and the take's pause."""
    for piece in pieces(chapter, edit):
        first, last = edit[piece[0]], edit[piece[-1]]
        if first:
            yield piece[0], chapter.opening_pause(*first)
            yield piece[-1] + 1, chapter.closing_pause(*last)


def measures(chapter, edit):
    joins = [(edit[piece[0] - 1], edit[piece[0]]) for piece in pieces(chapter, edit)[1:]]
    splices = [(left, right) for left, right in joins if left and right]
    day_changes = sum(chapter.takes[left[0]]["day"] != chapter.takes[right[0]]["day"] for left, right in splices)
    missing = edit.count(None)
    misread = sum(not chapter.is_right(edit, at) for at in range(len(edit))) - missing
    short_pauses = sum(len(range(max(pause, 0), 300, 6)) for _, pause in cuts(chapter, edit))
    return {
        "Score": 1000 * missing + 200 * misread + 10 * len(splices) + 30 * day_changes + short_pauses,
        "Splices": len(splices),
        "Changes of day": day_changes,
        "Misread words": misread,
        "Missing words": missing,
    }


def flaw_lines(chapter, edit):
    at = next((at for at, pause in cuts(chapter, edit) if pause < 0), None)
    if at is None:
        return []
    cut = "its last cut" if at == len(edit) else f"the cut before word {at + 1}"
    return [f"The old edit isn't valid: {cut} falls inside a word."]


def passage_lines(chapter, edit):
    everything = range(len(edit))
    line_of = list(itertools.accumulate(chapter.has_stop, initial=1))
    faulty = {line_of[at] for at in everything if not chapter.is_right(edit, at)}
    lines = []
    for passage in runs(everything, lambda at: line_of[at] in faulty):
        if line_of[passage[0]] not in faulty:
            continue

        lines.append(f"Words {numbered(passage)} (line {line_of[passage[0]]}): {chapter.quote(passage)}")
        for words in runs(passage, lambda at: edit[at]):
            source = edit[words[0]]
            if source is None:
                lines.append(f'  missing: "{chapter.excerpt(words)}"')
            elif not chapter.is_right(edit, words[0]):
                name, heard = chapter.takes[source[0]]["name"], chapter.heard(source)
                found = f'take {name} has "{heard["text"]}" at {clock(heard["start_ms"])}'
                lines.append(f'  misread: "{chapter.quote(words)}" ({found})')
    return lines or ["Nothing."]


def ear_lines(chapter, places, edit):
    # Each run of unmatched words in a take, by its first word and by its last.
    starting, ending = {}, {}
    for take, row in enumerate(places):
        for words in runs(range(len(row or [])), lambda word: row[word] is None):
            if row[words[0]] is None:
                starting[take, words[0]] = ending[take, words[-1]] = tuple((take, word) for word in words)

    lines = []
    clip_starts = {piece[0] for piece in pieces(chapter, edit)}
    for at, (left, right) in enumerate(zip(edit, edit[1:]), 1):
        if not (left and right):
            continue

        if at not in clip_starts:
            pause = chapter.pause_before(*right)
            if pause > 3000:
                place = f"take {chapter.takes[left[0]]['name']} at {clock(chapter.heard(left)['end_ms'])}"
                lines.append(f"Before word {at + 1}: silence of {clock(pause)} ({place})")
        elif not chapter.has_stop[at - 1]:
            beside = [starting.get((left[0], left[1] + 1), ()), ending.get((right[0], right[1] - 1), ())]
            for sources in dict.fromkeys(beside):
                aside = [chapter.heard(source) for source in sources]
                if any(map(key, aside)):
                    place = f"take {chapter.takes[sources[0][0]]['name']} at {clock(aside[0]['start_ms'])}"
                    lines.append(f'Before word {at + 1}: cut out "{shorten([word["text"] for word in aside])}" ({place})')
    return lines


def without_rejected(chapter, take, row):
    words = chapter.takes[take]["words"]
    return [None if chapter.has_rejected(take, word["start_ms"], word["end_ms"]) else at for word, at in zip(words, row)]


def expect_lines(printed, expected):
    for got, wanted in itertools.zip_longest(printed, expected):
        assert got == wanted, f"printed {got!r}, but expected {wanted!r}"


def check(chapter, report):
    """Checks each line of the report. Returns the words that the edit has wrong, and both scores."""
    chapter = chapter._replace(takes=sorted(chapter.takes, key=lambda take: take["day"]))
    starts = [at for at in range(len(chapter.script)) if at == 0 or chapter.has_stop[at - 1]]
    places = [
        None if take["rejected"] else latest_take.match(chapter.script, starts, [key(word) for word in take["words"]])
        for take in chapter.takes
    ]
    edit_list, scores, passages, *rest = (section.splitlines() for section in report.split("\n\n"))

    expect_lines(cells(edit_list[:2]), [["Edit list"], ["Words", "Take", "From", "To", "Text"]])
    edit = play(chapter, cells(edit_list[2:]))
    assert all(places[source[0]][source[1]] == at for at, source in enumerate(edit) if source)

    offered = [row and without_rejected(chapter, take, row) for take, row in enumerate(places)]
    old_edit = latest_take.latest_take_wins(len(edit), offered)
    old, new = measures(chapter, old_edit), measures(chapter, edit)
    table = [["Scores (lower is better)"], ["Old", "New"]] + [[label, str(old[label]), str(new[label])] for label in new]
    flaws = flaw_lines(chapter, old_edit)
    expect_lines(cells(scores), table + cells(flaws))
    assert flaws or new["Score"] <= old["Score"], scores

    expect_lines(passages, ["To rerecord"] + passage_lines(chapter, edit))

    strays = [take["name"] for take, row in zip(chapter.takes, places) if row is not None and set(row) <= {None}]
    sections = [("To check by ear", ear_lines(chapter, places, edit)), ("Takes that match nothing in the script", strays)]
    expect_lines(rest, [[title] + lines for title, lines in sections if lines])
    return {at for at in range(len(edit)) if not chapter.is_right(edit, at)}, old["Score"], new["Score"]


def led_in_start(chapter, take, cut_in, lead_in):
    """Moves a clip's start back a millisecond at a time. Returns where it stops, and why."""
    words = chapter.takes[take]["words"]
    wanted = next(word["start_ms"] for word in words if word["start_ms"] >= cut_in) - lead_in
    if cut_in <= wanted:
        return cut_in, "as it was"

    near = [word for word in words if word["start_ms"] < cut_in and word["end_ms"] > wanted]
    for ms in range(cut_in, wanted, -1):
        if ms == 0:
            return ms, "take's start"
        if any(word["start_ms"] < ms <= word["end_ms"] for word in near):
            return ms, "word"
        if chapter.has_rejected(take, ms - 1, ms):
            return ms, "stretch"
    return wanted, "in full"


def check_lead_in(chapter, plain_report, lead_in, report):
    """Checks a report against the one with no lead-in. Returns why each clip starts where it does."""
    (plain_list, plain_rest), (edit_list, rest) = plain_report.split("\n\n", 1), report.split("\n\n", 1)
    assert rest == plain_rest, "a lead-in changed more than the edit list"

    names = [take["name"] for take in chapter.takes]
    rows, reasons = cells(plain_list.splitlines()), []
    for row in rows[2:]:
        if row[1] != "(rerecord)":
            cut_in, reason = led_in_start(chapter, names.index(row[1]), milliseconds(row[2]), lead_in)
            row[2] = clock(cut_in)
            reasons.append(reason)

    expect_lines(cells(edit_list.splitlines()), rows)
    return reasons
