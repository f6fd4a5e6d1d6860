"""Matches takes to a script, and edits them by always using the newest.

This stands in for the studio's old module, which wasn't supplied. It knows nothing of Stet.

`said` is an index into a take's words, and `written` is one into the script's.
"""
from itertools import pairwise

# How many words of a passage have to be right for it to be placed. Fewer may be a coincidence,
# unless they're half of the take. One alone has to be all that was said, and not part of a slate.
FEWEST_RIGHT = 4

# How many words of the take and of the script a slip may cover, smallest slips first.
LONGEST_SLIP = 3
SLIPS = sorted(
    ((said, written) for said in range(LONGEST_SLIP + 1) for written in range(LONGEST_SLIP + 1)),
    key=lambda slip: (max(slip), slip[0] != slip[1]),
)


def match(script, heard, near=None):
    """Returns, for each heard word, the index of the script word that it's a reading of, or None.

    A narrator may go back or skip ahead within a take, so the indexes needn't rise. If the script
    has a passage twice, the index `near` says where the one that's meant begins. A sound that isn't
    speech is empty, and has no say in where the words go.
    """
    spoken_at = [said for said, word in enumerate(heard) if word]
    right = _place_speech(script, [heard[said] for said in spoken_at], near)
    return _with_misreadings(script, heard, {spoken_at[said]: written for said, written in right.items()})


def latest_take_wins(word_count, takes):
    """Returns, for each script word, the (take, heard word) indexes of its newest reading, or None.

    `takes` has the result of `match` for each take, oldest first, or None for a rejected one.
    """
    choices = [None] * word_count
    for take, places in enumerate(takes):
        for word, place in enumerate(places or []):
            if place is not None:
                choices[place] = (take, word)
    return choices


def _place_speech(script, heard, near):
    """Returns the right words, as a map from each one's index to the script's."""
    fewest_right = min(FEWEST_RIGHT, max((len(heard) + 1) // 2, min(len(heard), 2)))
    places = _place(script, heard, fewest_right, near or 0)

    # A slate or a stray word may have drawn the take to another repeat.
    if near is not None and near + fewest_right <= len(script) and near + fewest_right - 1 not in places:
        anchors = [(at, near) for at in _find_all(heard, script[near : near + fewest_right])]
        if anchors:
            places = _place(script, heard, fewest_right, near, anchors)

    return {said: at for said, at in enumerate(places) if at is not None and heard[said] == script[at]}


def _with_misreadings(script, heard, right):
    """Returns each heard word's place.

    Between two right words, as many wrong ones as the script has there are misreadings. Marks are
    among them only if that makes up the number.
    """
    places = [right.get(said) for said in range(len(heard))]
    for before, after in pairwise(sorted(right)):
        unread, wrong = range(right[before] + 1, right[after]), range(before + 1, after)
        if len(wrong) > len(unread):
            wrong = [said for said in wrong if heard[said]]
        if len(wrong) == len(unread) <= LONGEST_SLIP:
            for said, written in zip(wrong, unread):
                if heard[said] != script[written]:  # Or a mark would have made a word right.
                    places[said] = written
    return places


def _place(script, heard, fewest_right, near, first_anchors=None):
    """Places the passage around the longest run of right words, and then what's left on each side.

    An anchor is a (heard, script) pair of indexes. Of several, the one with the most right words
    around it is used, and of equals the first.
    """

    def count_right(passage):
        return sum(heard[said] == script[written] for said, written in passage.items())

    places = [None] * len(heard)
    run_sizes = _run_sizes(script, heard)
    unplaced = [(0, len(heard), near, first_anchors)]
    while unplaced:
        start, end, expected, anchors = unplaced.pop()
        if end - start < max(fewest_right, 1):
            continue

        if anchors is None:
            at = max(range(start, end), key=lambda at: min(run_sizes[at], end - at))
            found = _find_all(script, heard[at : min(at + run_sizes[at], end)])
            anchors = [(at, place) for place in sorted(found, key=lambda place: abs(place - expected - at + start))]

        passage = max((_passage(script, heard, start, end, *anchor) for anchor in anchors), key=count_right, default={})
        if count_right(passage) < fewest_right:
            continue

        for said, written in passage.items():
            places[said] = written
        first, last = min(passage), max(passage)
        unplaced.append((start, first, places[first] - (first - start), None))
        unplaced.append((last + 1, end, places[last] + 1, None))
    return places


def _run_sizes(script, heard):
    """Returns, for each heard word, how many words from there on are found in a row in the script."""
    places_of = {word: [] for word in heard}
    for place, word in enumerate(script):
        if word in places_of:
            places_of[word].append(place)

    sizes, runs = [], {}
    for word in reversed(heard):
        runs = {place: runs.get(place + 1, 0) + 1 for place in places_of[word]}
        sizes.append(max(runs.values(), default=0))
    return sizes[::-1]


def _find_all(words, run):
    """Returns each index at which the words have this run, or none if the run is empty."""
    if not run:
        return []
    return [at for at, word in enumerate(words) if word == run[0] and words[at : at + len(run)] == run]


def _passage(script, heard, start, end, at, place):
    """Follows heard[start:end] both ways from the word `at`, and maps its indexes to the script's."""
    reach = (LONGEST_SLIP + 2) * (end - start)  # This is further than any slips can lead.
    forward = _follow(heard[at:end], script[place : place + reach])
    backward = _follow(heard[start:at][::-1], script[max(place - reach, 0) : place][::-1])
    passage = {at + said: place + written for said, written in forward}
    passage.update((at - 1 - said, place - 1 - written) for said, written in backward)
    return passage


def _follow(heard, script):
    """Pairs up the indexes of two lists from their starts, until a slip is too long to get past."""
    said = written = 0
    while said < len(heard) and written < len(script):
        if heard[said] != script[written]:
            slip = next((s for s in SLIPS if _agree(heard, said + s[0], script, written + s[1])), None)
            if slip is None:
                return

            # As many wrong words as right ones are misreadings. Otherwise, words that were said
            # again after a false start are a second reading, and the rest are left out.
            said, written = said + slip[0], written + slip[1]
            for back in range(1, min(slip[0], written) + 1):
                if slip[0] != slip[1] and heard[said - back] != script[written - back]:
                    break
                yield said - back, written - back

        yield said, written
        said, written = said + 1, written + 1


def _agree(heard, said, script, written):
    """Says whether the next two words are the same, or the next one if either list ends there."""
    pairs = list(zip(heard[said : said + 2], script[written : written + 2]))
    return bool(pairs) and all(a == b for a, b in pairs)
