"""The Python side of studio.stet."""
import latest_take


def match_take(script, sentence_starts, take_words, near):
    return latest_take.match(script, sentence_starts, take_words, near)


def latest_take_wins(word_count, takes):
    return latest_take.latest_take_wins(word_count, takes)
