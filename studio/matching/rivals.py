"""The second pass, which gives a word that fits two readings to the one that it belongs to."""
from collections import defaultdict, namedtuple
from itertools import pairwise

from .passages import LONGEST_SLIP

# What counts against a way of sharing out a take's words. A jump costs less than a wrong word, so a
# pickup isn't taken for a misreading of a sentence that's like it. Two jumps cost more, so a
# misreading among right sentences isn't taken for a pickup.
WRONG_WORD = 4  # or a few that are skipped within a sentence
JUMP = 3  # to another sentence, or far ahead
RESTART = 1  # within a sentence
LOOSE_END = 2  # where a reading starts or stops in mid-sentence


def settle(script, sentences, speech, right, fewest_right, hint):
    """Returns the right words, after each sentence has had the chance to claim its own."""
    rivals = _rivals(script, sentences, speech, right, fewest_right, hint)
    return _share_out(sentences, len(speech), right, rivals)


def _rivals(script, sentences, speech, right, fewest_right, hint):
    """Returns readings of single sentences, each of which wants words that are placed already.

    A passage is followed for as long as words fit, so it may have run on into the next reading.
    """
    settled = set()  # the words of a sentence that's all right, and long enough to be no coincidence
    for said, written in right.items():
        sentence = sentences.around(written)
        if written == sentence[0] and len(sentence) >= fewest_right:
            if all(right.get(said + count) == at for count, at in enumerate(sentence)):
                settled.update(range(said, said + len(sentence)))

    whole, flawed = [], []
    ways_from = _ways_in(script, sentences, pairwise(speech))
    for at, pair in enumerate(pairwise(speech)):
        if not ways_from[pair] or settled.issuperset((at, at + 1)):
            continue

        # Of equals, the nearest is used, so that the words stay at their repeat.
        ways = sorted(ways_from[pair], key=lambda way: abs(way[0] - right.get(at, 0)))
        is_whole, reading = max((_read(script, speech, at, way) for way in ways), key=lambda one: (one[0], len(one[1])))
        placed = [said for said in range(min(reading), max(reading) + 1) if said in right]
        taken = [right[said] for said in placed if right[said] != reading.get(said)]
        if hint.is_among(taken):
            continue
        if is_whole and placed:
            whole.append(reading)
        elif taken and len(reading) >= fewest_right:
            flawed.append(reading)

    settled.update(*(reading for reading in whole if len(reading) >= fewest_right))
    return whole + [reading for reading in flawed if settled.isdisjoint(reading)]


def _ways_in(script, sentences, pairs):
    """Maps each pair of words to the sentences that begin with it, and backward, to those that end with it."""
    ways_from = {pair: [] for pair in pairs}
    for start, end in pairwise(sentences.edges):
        if end - start > 1 and (pair := (script[start], script[start + 1])) in ways_from:
            ways_from[pair].append(range(start, end))
        if end - start > 2 and (pair := (script[end - 2], script[end - 1])) in ways_from:
            ways_from[pair].append(range(end - 1, start - 1, -1))
    return ways_from


def _read(script, speech, at, way):
    """Follows a sentence from the pair at speech[at], up to a second wrong word.

    Returns whether none was wrong, and the right words.
    """
    reading, offset = {}, at - min(way[:2])
    for count, written in enumerate(way):
        said = written + offset
        if 0 <= said < len(speech) and speech[said] == script[written]:
            reading[said] = written
        elif count > len(reading):
            break
    return len(reading) == len(way), reading


# A way to place a take's words, as far as the end of its last piece. A piece is a list of (said,
# written) pairs: a rival, one word as it was placed, or an edge of the take.
Route = namedtuple("Route", "cost rival_count piece before")


def _share_out(sentences, word_count, right, rivals):
    """Returns the right words, with the rivals in their place wherever that costs less."""
    if not rivals:
        return right

    def extended(route, piece):
        cost = sum(_step_cost(sentences, *step) for step in pairwise(route.piece[-1:] + piece))
        return Route(route.cost + cost, route.rival_count + (len(piece) > 1), piece, route)

    pieces_from = defaultdict(list)
    for words in [{said: written} for said, written in right.items()] + rivals + [{word_count: None}]:
        pieces_from[min(words)].append(sorted(words.items()))

    routes, routes_to = [Route(0, 0, [(-1, None)], None)], defaultdict(list)
    for said in range(word_count + 1):
        for piece in pieces_from[said]:
            best = min((extended(route, piece) for route in routes), key=lambda route: (route.cost, route.rival_count))
            routes_to[piece[-1][0]].append(best)

        # Only a rival can take a word that was placed.
        routes = routes_to[said] if said in right else routes + routes_to[said]

    chosen, route = {}, routes_to[word_count][0].before
    while route.before:
        chosen.update(route.piece)
        route = route.before
    return chosen


def _step_cost(sentences, one, other):
    """Weighs going from one right word to the next. An edge of the take has no place in the script."""
    (said, written), (next_said, next_written) = one, other
    wrong = WRONG_WORD * (next_said - said - 1)
    loose_stop = LOOSE_END * (written is not None and not sentences.ends(written))
    loose_start = LOOSE_END * (next_written is not None and not sentences.begins(next_written))
    if written is None or next_written is None:
        return wrong + loose_stop + loose_start

    step = next_written - written
    if step == 1 or step == next_said - said <= LONGEST_SLIP + 1:
        return wrong
    if next_written in sentences.around(written) and step <= LONGEST_SLIP + 1:
        return wrong + (WRONG_WORD if step > 0 else RESTART + loose_start)
    return wrong + JUMP + loose_stop + loose_start
