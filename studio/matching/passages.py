"""The first pass, which finds the passages of the script that a take reads."""

# How many words of the take and of the script a slip may cover, smallest slips first.
LONGEST_SLIP = 3
SLIPS = sorted(
    ((said, written) for said in range(LONGEST_SLIP + 1) for written in range(LONGEST_SLIP + 1)),
    key=lambda slip: (max(slip), slip[0] != slip[1]),
)


def place(script, places_of, speech, fewest_right, hint):
    """Returns a placing of the right words."""
    passages = _find(script, places_of, speech, fewest_right, hint.start)

    # A slate or a stray word may have drawn the take to another repeat.
    if anchors := hint.anchors_if_missed(script, speech, passages):
        passages = _find(script, places_of, speech, fewest_right, hint.start, anchors)
    return {said: written for passage in passages for said, written in passage.items()}


def _find(script, places_of, speech, fewest_right, near, first_anchors=None):
    """Finds the passage around the longest run of right words, and then those on each side of it.

    Returns a placing of each passage's right words. A passage is followed from an anchor, which is
    a (said, written) pair. Of several, the one that leads to the most right words is used, and of
    equals the first.
    """
    passages = []
    run_sizes = _run_sizes(places_of, speech)
    unplaced = [(0, len(speech), near, first_anchors)]
    while unplaced:
        start, end, expected, anchors = unplaced.pop()
        if end - start < max(fewest_right, 1):
            continue

        if anchors is None:
            at = max(range(start, end), key=lambda at: min(run_sizes[at], end - at))
            run = speech[at : min(at + run_sizes[at], end)]
            found = [place for place in places_of[speech[at]] if script[place : place + len(run)] == run]
            anchors = [(at, place) for place in sorted(found, key=lambda place: abs(place - expected - at + start))]

        passage = max((_passage(script, speech, start, end, *anchor) for anchor in anchors), key=len, default={})
        if len(passage) < fewest_right:
            continue

        passages.append(passage)
        first, last = min(passage), max(passage)
        unplaced.append((start, first, passage[first] - (first - start), None))
        unplaced.append((last + 1, end, passage[last] + 1, None))
    return passages


def places_of_words(script, speech):
    """Maps each spoken word to the indexes at which the script has it."""
    places_of = {word: [] for word in speech}
    for place, word in enumerate(script):
        if word in places_of:
            places_of[word].append(place)
    return places_of


def _run_sizes(places_of, speech):
    """Returns, for each spoken word, how many words from there on are found in a row in the script."""
    sizes, runs = [], {}
    for word in reversed(speech):
        runs = {place: runs.get(place + 1, 0) + 1 for place in places_of[word]}
        sizes.append(max(runs.values(), default=0))
    return sizes[::-1]


def _passage(script, speech, start, end, at, place):
    """Follows speech[start:end] both ways from the word `at`, and returns a placing of its right words."""
    reach = (LONGEST_SLIP + 2) * (end - start)  # This is further than any slips can lead.
    forward = _follow(speech[at:end], script[place : place + reach])
    backward = _follow(speech[start:at][::-1], script[max(place - reach, 0) : place][::-1])
    passage = {at + said: place + written for said, written in forward}
    passage.update((at - 1 - said, place - 1 - written) for said, written in backward)
    return passage


def _follow(speech, script):
    """Pairs up the right words of two lists from their starts, until a slip is too long to get past."""
    said = written = 0
    while said < len(speech) and written < len(script):
        if speech[said] != script[written]:
            slip = next((s for s in SLIPS if _agree(speech, said + s[0], script, written + s[1])), None)
            if slip is None:
                return

            # A slip may have right words too. If it's as long as what it stands for, any of them
            # may be. Otherwise they're those at its end, which were said again after a false start.
            said, written = said + slip[0], written + slip[1]
            for back in range(1, min(slip[0], written) + 1):
                if speech[said - back] == script[written - back]:
                    yield said - back, written - back
                elif slip[0] != slip[1]:
                    break

        yield said, written
        said, written = said + 1, written + 1


def _agree(speech, said, script, written):
    """Says whether the next two words are the same, or the next one if either list ends there."""
    pairs = list(zip(speech[said : said + 2], script[written : written + 2]))
    return bool(pairs) and all(a == b for a, b in pairs)
