#!/usr/bin/env python3
"""Runs the built program, $PROGRAM, on many short and messy chapters, and plays back each report.

A long chapter has one start, one end and one old edit, so these are for what it seldom reaches.
"""
import random
import sys

import messy
import playback


def checked_report(seed, make_chapter):
    chapter = make_chapter(random.Random(seed))
    report = playback.run(chapter)
    try:
        playback.check(chapter, report)
    except Exception:
        print(f"The report on chapter {seed} is wrong.\n{chapter}\n{report}", file=sys.stderr)
        raise
    return report


def main():
    makers = messy.makers(int(sys.argv[1])) if len(sys.argv) > 1 else messy.makers()
    messy.check_every_kind_of_line([checked_report(seed, make_chapter) for seed, make_chapter in enumerate(makers)])


if __name__ == "__main__":
    main()
