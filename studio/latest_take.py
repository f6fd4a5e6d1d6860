"""Matches takes to a script, and edits them by always using the newest.

This stands in for the studio's old module, which wasn't supplied. It knows nothing of Stet.

A take is matched in four passes, each of which has a module in matching/.

1. `passages` finds the longest run of right words, follows it both ways through small slips, and
   does the same with what's left. That's quick, and enough for a take that reads straight through.
2. `rivals` is needed because a passage is followed for as long as words fit, so it can run on into
   the next pickup and take its first words. This pass gives them to the sentence that they make whole.
3. `repeats` is needed because the first pass places each passage alone, so two tries at a refrain
   can land in different scenes. This pass chooses each one's repeat by the readings beside it.
4. `misreadings` places the wrong words that lie between right ones. It comes last because the
   other passes move the right words, and it's the only one that sees the take's marks.
"""
from matching import misreadings, passages, repeats, rivals
from matching.hint import Hint
from matching.sentences import Sentences

# How many words of a passage have to be right for it to be placed. Fewer may be a coincidence,
# unless they're half of the take. One alone has to be all that was said, and not part of a slate.
FEWEST_RIGHT = 4


def match(script, sentence_starts, take_words, near=None):
    """Returns, for each word of a take, the index of the script word that it's a reading of, or None.

    A narrator may go back or skip ahead within a take, so the indexes needn't rise. If the script
    has a passage twice, the index `near` says where the one that's meant begins. A sound that isn't
    speech is empty, and has no say in where the words go.
    """
    spoken_at = [said for said, word in enumerate(take_words) if word]
    sentences = Sentences(sentence_starts, len(script))
    right = _place_speech(script, sentences, [take_words[said] for said in spoken_at], near)
    right = {spoken_at[said]: written for said, written in right.items()}
    placed = right | misreadings.find(script, take_words, right)
    return [placed.get(said) for said in range(len(take_words))]


def latest_take_wins(word_count, takes):
    """Returns, for each script word, the (take, word) indexes of its newest reading, or None.

    `takes` has the result of `match` for each take, oldest first, or None for a rejected one.
    """
    choices = [None] * word_count
    for take, places in enumerate(takes):
        for word, place in enumerate(places or []):
            if place is not None:
                choices[place] = (take, word)
    return choices


def _place_speech(script, sentences, speech, near):
    """Returns a placing of the right words."""
    fewest_right = min(FEWEST_RIGHT, max((len(speech) + 1) // 2, min(len(speech), 2)))
    places_of = passages.places_of_words(script, speech)
    hint = Hint(script, near, fewest_right)
    right = passages.place(script, places_of, speech, fewest_right, hint)
    right = rivals.settle(script, sentences, speech, right, fewest_right, hint)
    return repeats.pick(script, places_of, sentences, right, hint)
