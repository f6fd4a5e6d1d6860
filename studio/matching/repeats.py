"""The third pass, which chooses where a reading goes if the script has its words more than once."""
from .passages import LONGEST_SLIP


def pick(script, places_of, sentences, right, hint):
    """Returns the right words, with each reading that fits in several places moved to the likeliest."""
    readings = _readings(script, places_of, sentences, right)
    choices = [_spans(script, places_of, reading.values()) for reading in readings]
    is_hint_met = any(len(spans) == 1 and hint.is_among(spans[0]) for spans in choices)

    def rank(span):
        """`previous` is where the last reading went, and `following` is the next that has just one place."""
        gaps = [abs(span.start - (previous.stop if previous else hint.start))]
        gaps += [abs(following.start - span.stop)] if following else []
        return (
            not is_hint_met and hint.is_among(span),
            following and span.stop == following.start,
            previous and _are_tries(sentences, previous, span),
            previous and previous.stop == span.start,
            following and _are_tries(sentences, span, following),
            len(readings) > 1 and sentences.begins(span[0]) and sentences.ends(span[-1]),
            -min(gaps),
        )

    moved, previous = {}, None
    for index, reading in enumerate(readings):
        following = next((spans[0] for spans in choices[index + 1 :] if len(spans) == 1), None)
        previous = max(choices[index], key=rank)
        is_hint_met = is_hint_met or hint.is_among(previous)
        shift = previous.start - min(reading.values())
        moved.update((said, written + shift) for said, written in reading.items())
    return moved


def _readings(script, places_of, sentences, right):
    """Splits the right words into the readings that can each be moved by itself."""

    def jumps(_reading, last, written):
        return not -LONGEST_SLIP <= written - last <= LONGEST_SLIP + 1

    def enters_repeat(reading, last, written):
        """A second try can pass for a slip that leads on to the next repeat of the line."""
        first, start = next(iter(reading.values())), sentences.around(written).start
        lines = (script[at : last + 1] for at in sentences.starts_of(first, last) if script[at] == script[start])
        return start > last and any(line == script[start : start + len(line)] for line in lines)

    readings = []
    for passage in _split(right, jumps):
        parts = _split(passage, enters_repeat)

        # What's between two parts that have just one place was read through.
        fixed = [at for at, part in enumerate(parts) if len(_spans(script, places_of, part.values())) == 1]
        if fixed:
            between = slice(fixed[0], fixed[-1] + 1)
            parts[between] = [{said: written for part in parts[between] for said, written in part.items()}]
        readings += parts
    return readings


def _split(right, is_apart):
    """Splits the right words wherever they don't go straight on, and `is_apart` says so."""
    parts = []
    for said, written in sorted(right.items()):
        goes_on = right.get(said - 1) == written - 1
        if not parts or not goes_on and is_apart(parts[-1], next(reversed(parts[-1].values())), written):
            parts.append({})
        parts[-1][said] = written
    return parts


def _spans(script, places_of, places):
    """Returns each stretch of the script that has the same words as it has at these places."""
    first, last = min(places), max(places)
    rarest = min(places, key=lambda at: len(places_of[script[at]]))
    shifts = [at - rarest for at in places_of[script[rarest]] if -first <= at - rarest < len(script) - last]
    return [range(first + by, last + by + 1) for by in shifts if all(script[at + by] == script[at] for at in places)]


def _are_tries(sentences, one, other):
    """Says whether the second span goes back over the line that the first stopped in."""
    overlaps = one[0] <= other[-1] and other[0] <= one[-1]
    return overlaps and one[0] <= sentences.around(other[0])[-1] and sentences.around(one[-1])[0] <= other[-1]
