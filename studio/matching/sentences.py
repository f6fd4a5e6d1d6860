"""The sentences of a script."""
from bisect import bisect


class Sentences:
    """Says where a script's sentences begin and end."""

    def __init__(self, starts, word_count):
        self.edges = [*starts, word_count]

    def around(self, written):
        """Returns the indexes of the sentence that has this word."""
        after = bisect(self.edges, written)
        return range(self.edges[after - 1], self.edges[after])

    def starts_of(self, first, last):
        """Returns where each sentence begins that has any of the words from `first` to `last`."""
        return self.edges[bisect(self.edges, first) - 1 : bisect(self.edges, last)]

    def begins(self, written):
        return written == self.around(written)[0]

    def ends(self, written):
        return written == self.around(written)[-1]
