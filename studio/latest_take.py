"""Matches takes to a script, and edits them by always using the newest.

This stands in for the studio's old module, which wasn't supplied. It knows nothing of Stet.

`said` is an index into a take's words, and `written` is one into the script's.
"""
from bisect import bisect
from collections import defaultdict, namedtuple
from itertools import pairwise

# How many words of a passage have to be right for it to be placed. Fewer may be a coincidence,
# unless they're half of the take. One alone has to be all that was said, and not part of a slate.
FEWEST_RIGHT = 4

# How many words of the take and of the script a slip may cover, smallest slips first.
LONGEST_SLIP = 3
SLIPS = sorted(
    ((said, written) for said in range(LONGEST_SLIP + 1) for written in range(LONGEST_SLIP + 1)),
    key=lambda slip: (max(slip), slip[0] != slip[1]),
)

# What counts against a way of sharing out a take's words. A jump costs less than a wrong word, so a
# pickup isn't taken for a misreading of a sentence that's like it. Two jumps cost more, so a
# misreading among right sentences isn't taken for a pickup.
WRONG_WORD = 4  # or a few that are skipped within a sentence
JUMP = 3  # to another sentence, or far ahead
RESTART = 1  # within a sentence
LOOSE_END = 2  # where a reading starts or stops in mid-sentence


def match(script, sentence_starts, heard, near=None):
    """Returns, for each heard word, the index of the script word that it's a reading of, or None.

    A narrator may go back or skip ahead within a take, so the indexes needn't rise. If the script
    has a passage twice, the index `near` says where the one that's meant begins. A sound that isn't
    speech is empty, and has no say in where the words go.
    """
    spoken_at = [said for said, word in enumerate(heard) if word]
    sentences = Sentences(sentence_starts, len(script))
    right = _place_speech(script, sentences, [heard[said] for said in spoken_at], near)
    return _with_misreadings(script, heard, {spoken_at[said]: written for said, written in right.items()})


def latest_take_wins(word_count, takes):
    """Returns, for each script word, the (take, heard word) indexes of its newest reading, or None.

    `takes` has the result of `match` for each take, oldest first, or None for a rejected one.
    """
    choices = [None] * word_count
    for take, places in enumerate(takes):
        for word, place in enumerate(places or []):
            if place is not None:
                choices[place] = (take, word)
    return choices


class Sentences:
    """Says where a script's sentences begin and end."""

    def __init__(self, starts, word_count):
        self.edges = [*starts, word_count]

    def around(self, written):
        """Returns the indexes of the sentence that has this word."""
        after = bisect(self.edges, written)
        return range(self.edges[after - 1], self.edges[after])

    def starts_of(self, first, last):
        """Returns where each sentence begins that has any of the words from `first` to `last`."""
        return self.edges[bisect(self.edges, first) - 1 : bisect(self.edges, last)]

    def begins(self, written):
        return written == self.around(written)[0]

    def ends(self, written):
        return written == self.around(written)[-1]


def _place_speech(script, sentences, heard, near):
    """Returns the right words, as a map from each one's index to the script's."""
    fewest_right = min(FEWEST_RIGHT, max((len(heard) + 1) // 2, min(len(heard), 2)))
    places_of = _places_of(script, heard)
    places = _place(script, places_of, heard, fewest_right, near or 0)

    # A slate or a stray word may have drawn the take to another repeat. It's at the one that's
    # meant if it has a reading of the hinted word.
    hinted = None if near is None else near + fewest_right - 1
    if hinted is not None and hinted < len(script) and hinted not in places:
        anchors = [(at, near) for at in _find_all(heard, script[near : near + fewest_right])]
        if anchors:
            places = _place(script, places_of, heard, fewest_right, near, anchors)

    right = {said: at for said, at in enumerate(places) if at is not None and heard[said] == script[at]}
    rivals = _rivals(script, sentences, heard, right, fewest_right, hinted)
    right = _share_out(sentences, len(heard), right, rivals)
    return _pick_repeats(script, places_of, sentences, right, near or 0, hinted)


def _with_misreadings(script, heard, right):
    """Returns each heard word's place.

    Between two right words, as many wrong ones as the script has there are misreadings. Marks are
    among them only if that makes up the number.
    """
    places = [right.get(said) for said in range(len(heard))]
    for before, after in pairwise(sorted(right)):
        unread, wrong = range(right[before] + 1, right[after]), range(before + 1, after)
        if len(wrong) > len(unread):
            wrong = [said for said in wrong if heard[said]]
        if len(wrong) == len(unread) <= LONGEST_SLIP:
            for said, written in zip(wrong, unread):
                if heard[said] != script[written]:  # Or a mark would have made a word right.
                    places[said] = written
    return places


def _place(script, places_of, heard, fewest_right, near, first_anchors=None):
    """Places the passage around the longest run of right words, and then what's left on each side.

    An anchor is a (heard, script) pair of indexes. Of several, the one with the most right words
    around it is used, and of equals the first.
    """

    def count_right(passage):
        return sum(heard[said] == script[written] for said, written in passage.items())

    places = [None] * len(heard)
    run_sizes = _run_sizes(places_of, heard)
    unplaced = [(0, len(heard), near, first_anchors)]
    while unplaced:
        start, end, expected, anchors = unplaced.pop()
        if end - start < max(fewest_right, 1):
            continue

        if anchors is None:
            at = max(range(start, end), key=lambda at: min(run_sizes[at], end - at))
            run = heard[at : min(at + run_sizes[at], end)]
            found = [place for place in places_of[heard[at]] if script[place : place + len(run)] == run]
            anchors = [(at, place) for place in sorted(found, key=lambda place: abs(place - expected - at + start))]

        passage = max((_passage(script, heard, start, end, *anchor) for anchor in anchors), key=count_right, default={})
        if count_right(passage) < fewest_right:
            continue

        for said, written in passage.items():
            places[said] = written
        first, last = min(passage), max(passage)
        unplaced.append((start, first, places[first] - (first - start), None))
        unplaced.append((last + 1, end, places[last] + 1, None))
    return places


def _places_of(script, heard):
    """Maps each heard word to the indexes at which the script has it."""
    places_of = {word: [] for word in heard}
    for place, word in enumerate(script):
        if word in places_of:
            places_of[word].append(place)
    return places_of


def _run_sizes(places_of, heard):
    """Returns, for each heard word, how many words from there on are found in a row in the script."""
    sizes, runs = [], {}
    for word in reversed(heard):
        runs = {place: runs.get(place + 1, 0) + 1 for place in places_of[word]}
        sizes.append(max(runs.values(), default=0))
    return sizes[::-1]


def _find_all(words, run):
    """Returns each index at which the words have this run, or none if the run is empty."""
    if not run:
        return []
    return [at for at, word in enumerate(words) if word == run[0] and words[at : at + len(run)] == run]


def _passage(script, heard, start, end, at, place):
    """Follows heard[start:end] both ways from the word `at`, and maps its indexes to the script's."""
    reach = (LONGEST_SLIP + 2) * (end - start)  # This is further than any slips can lead.
    forward = _follow(heard[at:end], script[place : place + reach])
    backward = _follow(heard[start:at][::-1], script[max(place - reach, 0) : place][::-1])
    passage = {at + said: place + written for said, written in forward}
    passage.update((at - 1 - said, place - 1 - written) for said, written in backward)
    return passage


def _follow(heard, script):
    """Pairs up the indexes of two lists from their starts, until a slip is too long to get past."""
    said = written = 0
    while said < len(heard) and written < len(script):
        if heard[said] != script[written]:
            slip = next((s for s in SLIPS if _agree(heard, said + s[0], script, written + s[1])), None)
            if slip is None:
                return

            # As many wrong words as right ones are misreadings. Otherwise, words that were said
            # again after a false start are a second reading, and the rest are left out.
            said, written = said + slip[0], written + slip[1]
            for back in range(1, min(slip[0], written) + 1):
                if slip[0] != slip[1] and heard[said - back] != script[written - back]:
                    break
                yield said - back, written - back

        yield said, written
        said, written = said + 1, written + 1


def _agree(heard, said, script, written):
    """Says whether the next two words are the same, or the next one if either list ends there."""
    pairs = list(zip(heard[said : said + 2], script[written : written + 2]))
    return bool(pairs) and all(a == b for a, b in pairs)


def _rivals(script, sentences, heard, right, fewest_right, hinted):
    """Returns readings of single sentences, each of which wants words that are placed already.

    A passage is followed for as long as words fit, so it may have run on into the next reading.
    """
    settled = set()  # the words of a sentence that's all right, and long enough to be no coincidence
    for said, written in right.items():
        sentence = sentences.around(written)
        if written == sentence[0] and len(sentence) >= fewest_right:
            if all(right.get(said + count) == at for count, at in enumerate(sentence)):
                settled.update(range(said, said + len(sentence)))

    whole, flawed = [], []
    ways_from = _ways_in(script, sentences, pairwise(heard))
    for at, pair in enumerate(pairwise(heard)):
        if not ways_from[pair] or settled.issuperset((at, at + 1)):
            continue

        # Of equals, the nearest is used, so that the words stay at their repeat.
        ways = sorted(ways_from[pair], key=lambda way: abs(way[0] - right.get(at, 0)))
        is_whole, reading = max((_read(script, heard, at, way) for way in ways), key=lambda one: (one[0], len(one[1])))
        placed = [said for said in range(min(reading), max(reading) + 1) if said in right]
        taken = [right[said] for said in placed if right[said] != reading.get(said)]
        if hinted in taken:
            continue
        if is_whole and placed:
            whole.append(reading)
        elif taken and len(reading) >= fewest_right:
            flawed.append(reading)

    settled.update(*(reading for reading in whole if len(reading) >= fewest_right))
    return whole + [reading for reading in flawed if settled.isdisjoint(reading)]


def _ways_in(script, sentences, pairs):
    """Maps each pair of words to the sentences that begin with it, and backward, to those that end with it."""
    ways_from = {pair: [] for pair in pairs}
    for start, end in pairwise(sentences.edges):
        if end - start > 1 and (pair := (script[start], script[start + 1])) in ways_from:
            ways_from[pair].append(range(start, end))
        if end - start > 2 and (pair := (script[end - 2], script[end - 1])) in ways_from:
            ways_from[pair].append(range(end - 1, start - 1, -1))
    return ways_from


def _read(script, heard, at, way):
    """Follows a sentence from the pair at heard[at], up to a second wrong word.

    Returns whether none was wrong, and the right words.
    """
    reading, offset = {}, at - min(way[:2])
    for count, written in enumerate(way):
        said = written + offset
        if 0 <= said < len(heard) and heard[said] == script[written]:
            reading[said] = written
        elif count > len(reading):
            break
    return len(reading) == len(way), reading


# A way to place a take's words, as far as the end of its last piece. A piece is a list of (said,
# written) pairs: a rival, one word as it was placed, or an edge of the take.
Route = namedtuple("Route", "cost rival_count piece before")


def _share_out(sentences, heard_count, right, rivals):
    """Returns the right words, with the rivals in their place wherever that costs less."""
    if not rivals:
        return right

    def extended(route, piece):
        cost = sum(_step_cost(sentences, *step) for step in pairwise(route.piece[-1:] + piece))
        return Route(route.cost + cost, route.rival_count + (len(piece) > 1), piece, route)

    pieces_from = defaultdict(list)
    for words in [{said: written} for said, written in right.items()] + rivals + [{heard_count: None}]:
        pieces_from[min(words)].append(sorted(words.items()))

    routes, routes_to = [Route(0, 0, [(-1, None)], None)], defaultdict(list)
    for said in range(heard_count + 1):
        for piece in pieces_from[said]:
            best = min((extended(route, piece) for route in routes), key=lambda route: (route.cost, route.rival_count))
            routes_to[piece[-1][0]].append(best)

        # Only a rival can take a word that was placed.
        routes = routes_to[said] if said in right else routes + routes_to[said]

    chosen, route = {}, routes_to[heard_count][0].before
    while route.before:
        chosen.update(route.piece)
        route = route.before
    return chosen


def _step_cost(sentences, one, other):
    """Weighs going from one right word to the next. An edge of the take has no place in the script."""
    (said, written), (next_said, next_written) = one, other
    wrong = WRONG_WORD * (next_said - said - 1)
    loose_stop = LOOSE_END * (written is not None and not sentences.ends(written))
    loose_start = LOOSE_END * (next_written is not None and not sentences.begins(next_written))
    if written is None or next_written is None:
        return wrong + loose_stop + loose_start

    step = next_written - written
    if step == 1 or step == next_said - said <= LONGEST_SLIP + 1:
        return wrong
    if next_written in sentences.around(written) and step <= LONGEST_SLIP + 1:
        return wrong + (WRONG_WORD if step > 0 else RESTART + loose_start)
    return wrong + JUMP + loose_stop + loose_start


def _pick_repeats(script, places_of, sentences, right, near, hinted):
    """Returns the right words, with each reading that fits in several places moved to the likeliest."""
    readings = _readings(script, places_of, sentences, right)
    choices = [_spans(script, places_of, reading.values()) for reading in readings]
    is_hint_met = hinted is None or any(len(spans) == 1 and hinted in spans[0] for spans in choices)

    def rank(span):
        """`previous` is where the last reading went, and `following` is the next that has just one place."""
        gaps = [abs(span.start - (previous.stop if previous else near))]
        gaps += [abs(following.start - span.stop)] if following else []
        return (
            not is_hint_met and hinted in span,
            following and span.stop == following.start,
            previous and _are_tries(sentences, previous, span),
            previous and previous.stop == span.start,
            following and _are_tries(sentences, span, following),
            len(readings) > 1 and sentences.begins(span[0]) and sentences.ends(span[-1]),
            -min(gaps),
        )

    moved, previous = {}, None
    for index, reading in enumerate(readings):
        following = next((spans[0] for spans in choices[index + 1 :] if len(spans) == 1), None)
        previous = max(choices[index], key=rank)
        is_hint_met = is_hint_met or hinted in previous
        shift = previous.start - min(reading.values())
        moved.update((said, written + shift) for said, written in reading.items())
    return moved


def _readings(script, places_of, sentences, right):
    """Splits the right words into the readings that can each be moved by itself."""

    def jumps(_reading, last, written):
        return not -LONGEST_SLIP <= written - last <= LONGEST_SLIP + 1

    def enters_repeat(reading, last, written):
        """A second try can pass for a slip that leads on to the next repeat of the line."""
        first, start = next(iter(reading.values())), sentences.around(written).start
        lines = (script[at : last + 1] for at in sentences.starts_of(first, last) if script[at] == script[start])
        return start > last and any(line == script[start : start + len(line)] for line in lines)

    readings = []
    for passage in _split(right, jumps):
        parts = _split(passage, enters_repeat)

        # What's between two parts that have just one place was read through.
        fixed = [at for at, part in enumerate(parts) if len(_spans(script, places_of, part.values())) == 1]
        if fixed:
            between = slice(fixed[0], fixed[-1] + 1)
            parts[between] = [{said: written for part in parts[between] for said, written in part.items()}]
        readings += parts
    return readings


def _split(right, is_apart):
    """Splits the right words wherever they don't go straight on, and `is_apart` says so."""
    parts = []
    for said, written in sorted(right.items()):
        goes_on = right.get(said - 1) == written - 1
        if not parts or not goes_on and is_apart(parts[-1], next(reversed(parts[-1].values())), written):
            parts.append({})
        parts[-1][said] = written
    return parts


def _spans(script, places_of, places):
    """Returns each stretch of the script that has the same words as it has at these places."""
    first, last = min(places), max(places)
    rarest = min(places, key=lambda at: len(places_of[script[at]]))
    shifts = [at - rarest for at in places_of[script[rarest]] if -first <= at - rarest < len(script) - last]
    return [range(first + by, last + by + 1) for by in shifts if all(script[at + by] == script[at] for at in places)]


def _are_tries(sentences, one, other):
    """Says whether the second span goes back over the line that the first stopped in."""
    overlaps = one[0] <= other[-1] and other[0] <= one[-1]
    return overlaps and one[0] <= sentences.around(other[0])[-1] and sentences.around(one[-1])[0] <= other[-1]
