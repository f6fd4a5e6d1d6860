#!/usr/bin/env python3
"""Runs the built program, $PROGRAM, on a long chapter that's recorded in a single take."""
import playback
import prose

chapter = prose.chapter_in_one_take()
report = playback.run(chapter, timeout=60)  # It needs a few seconds.
assert "To rerecord\nNothing.\n" in report, report
playback.check(chapter, report)
