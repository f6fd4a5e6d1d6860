"""The Python side of studio.stet."""
import latest_take


def match_take(script, heard, near):
    return latest_take.match(script, heard, near)
