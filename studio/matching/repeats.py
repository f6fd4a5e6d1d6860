"""The third pass, which chooses where a reading goes if the script has its words more than once."""
from collections import namedtuple
from functools import partial

from .passages import LONGEST_SLIP

# What's known when a reading's repeat is chosen. `previous` is the span where the last reading went,
# and `following` is that of the next fixed one. Either may be None.
Setting = namedtuple("Setting", "previous following is_hint_met is_alone")


def pick(script, places_of, sentences, right, hint):
    """Returns the right words, with each reading that fits in several places moved to the likeliest.

    A span is a range of the script's indexes where a reading fits. One with just one span is fixed.
    """
    readings = _readings(script, places_of, sentences, right)
    choices = [_spans(script, places_of, reading.values()) for reading in readings]
    fixed = [spans[0] if len(spans) == 1 else None for spans in choices]
    is_hint_met = any(hint.is_among(span) for span in fixed if span)

    moved, previous = {}, None
    for index, (reading, spans) in enumerate(zip(readings, choices)):
        following = next(filter(None, fixed[index + 1 :]), None)
        setting = Setting(previous, following, is_hint_met, is_alone=len(readings) == 1)
        chosen = max(spans, key=partial(_rank, sentences, hint, setting))

        shift = chosen.start - min(reading.values())
        moved.update((said, written + shift) for said, written in reading.items())
        previous, is_hint_met = chosen, is_hint_met or hint.is_among(chosen)
    return moved


def _rank(sentences, hint, setting, span):
    """Returns the evidence for a span, the surest first. Each part only breaks ties in those above it."""
    previous, following, is_hint_met, is_alone = setting
    distance = abs(span.start - (previous.stop if previous else hint.start))
    if following:
        distance = min(distance, abs(following.start - span.stop))

    return (
        # The editor's hint isn't a guess. It speaks for one reading, so it only counts until it's met.
        not is_hint_met and hint.is_among(span),
        # The take reads on into words that have no other place, whatever was tried before.
        following and span.stop == following.start,
        # It's a second try at the last reading. That beats going on from there, since a line that the
        # script has twice running would still be one reading if it had been read straight through.
        previous and _are_tries(sentences, previous, span),
        # It goes on from the last reading, after an aside. That beats being a first try at a later
        # one, since the words just before it lead here.
        previous and previous.stop == span.start,
        # It's a first try at a line whose place is known.
        following and _are_tries(sentences, span, following),
        # Nothing touches it, but pickups are usually whole sentences. A take's only reading is left
        # to go where the hint says, or to the first repeat.
        not is_alone and sentences.begins(span[0]) and sentences.ends(span[-1]),
        # A narrator seldom jumps far.
        -distance,
    )


def _readings(script, places_of, sentences, right):
    """Splits the right words into the readings that can each be moved by itself."""

    def jumps(_reading, last, written):
        return not -LONGEST_SLIP <= written - last <= LONGEST_SLIP + 1

    def enters_repeat(reading, last, written):
        """A second try can pass for a slip that leads on to the next repeat of the line."""
        first, start = next(iter(reading.values())), sentences.around(written).start
        lines = (script[at : last + 1] for at in sentences.starts_of(first, last) if script[at] == script[start])
        return start > last and any(line == script[start : start + len(line)] for line in lines)

    readings = []
    for passage in _split(right, jumps):
        parts = _split(passage, enters_repeat)

        # What's between two parts that have just one place was read through.
        fixed = [at for at, part in enumerate(parts) if len(_spans(script, places_of, part.values())) == 1]
        if fixed:
            between = slice(fixed[0], fixed[-1] + 1)
            parts[between] = [{said: written for part in parts[between] for said, written in part.items()}]
        readings += parts
    return readings


def _split(right, is_apart):
    """Splits the right words wherever they don't go straight on, and `is_apart` says so."""
    parts = []
    for said, written in sorted(right.items()):
        goes_on = right.get(said - 1) == written - 1
        if not parts or not goes_on and is_apart(parts[-1], next(reversed(parts[-1].values())), written):
            parts.append({})
        parts[-1][said] = written
    return parts


def _spans(script, places_of, places):
    """Returns each stretch of the script that has the same words as it has at these places."""
    first, last = min(places), max(places)
    rarest = min(places, key=lambda at: len(places_of[script[at]]))
    shifts = [at - rarest for at in places_of[script[rarest]] if -first <= at - rarest < len(script) - last]
    return [range(first + by, last + by + 1) for by in shifts if all(script[at + by] == script[at] for at in places)]


def _are_tries(sentences, one, other):
    """Says whether the second span goes back over the line that the first stopped in."""
    overlaps = one[0] <= other[-1] and other[0] <= one[-1]
    return overlaps and one[0] <= sentences.around(other[0])[-1] and sentences.around(one[-1])[0] <= other[-1]
