"""The last pass, which gives wrong words the places of those that should have been said."""
from itertools import pairwise

from .passages import LONGEST_SLIP


def with_misreadings(script, heard, right):
    """Returns each heard word's place.

    Between two right words, as many wrong ones as the script has there are misreadings. Marks are
    among them only if that makes up the number.
    """
    places = [right.get(said) for said in range(len(heard))]
    for before, after in pairwise(sorted(right)):
        unread, wrong = range(right[before] + 1, right[after]), range(before + 1, after)
        if len(wrong) > len(unread):
            wrong = [said for said in wrong if heard[said]]
        if len(wrong) == len(unread) <= LONGEST_SLIP:
            for said, written in zip(wrong, unread):
                if heard[said] != script[written]:  # Or a mark would have made a word right.
                    places[said] = written
    return places
