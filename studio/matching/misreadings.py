"""The last pass, which gives wrong words the places of those that should have been said."""
from itertools import pairwise

from .passages import LONGEST_SLIP


def find(script, take_words, right):
    """Returns a placing of the misread words.

    Between two right words, as many wrong ones as the script has there are misreadings. Marks are
    among them only if that makes up the number.
    """
    misread = {}
    for before, after in pairwise(sorted(right)):
        unread, wrong = range(right[before] + 1, right[after]), range(before + 1, after)
        if len(wrong) > len(unread):
            wrong = [said for said in wrong if take_words[said]]
        if len(wrong) == len(unread) <= LONGEST_SLIP:
            for said, written in zip(wrong, unread):
                if take_words[said] != script[written]:  # Or a mark would have made a word right.
                    misread[said] = written
    return misread
