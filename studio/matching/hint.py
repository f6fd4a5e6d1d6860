"""What `near` means, for a take of a passage that the script has more than once."""
from . import misreadings


class Hint:
    """Says which repeat is meant. With no `near`, that's the one nearest to the script's start.

    The hint's opening is the first words from `near` on, as many as it takes to place a passage.
    The last of them is the hinted word, and a take is at the repeat that's meant if it reads that.
    Each pass works to that one rule: the first tries again if it missed the word, the second lets
    no rival take it away, and the third prefers a repeat that has it.
    """

    def __init__(self, script, near, fewest_right):
        is_in_script = near is not None and near + fewest_right <= len(script)
        self.start = near or 0
        self._opening = script[near : near + fewest_right] if is_in_script else []
        self._word = self.start + fewest_right - 1

    def is_among(self, places):
        """Says whether these indexes into the script have the hinted word. There may be none."""
        return bool(self._opening) and self._word in places

    def anchors_if_missed(self, script, speech, passages):
        """Returns where the take has the opening, unless a passage reads the hinted word, even wrongly."""
        if not self._opening:
            return []

        for right in passages:
            if self.is_among(right.values()) or self.is_among(misreadings.find(script, speech, right).values()):
                return []

        size = len(self._opening)
        return [(at, self.start) for at in range(len(speech)) if speech[at : at + size] == self._opening]
