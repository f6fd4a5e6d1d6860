# Notes

## Open questions
- **The studio's old Python module wasn't supplied.** studio/latest_take.py stands in for it, and was written from SPEC.md's description. Until the real one replaces it, the matching and the old score are the stand-in's.
- **SPEC.md gives no weights.** The ones in README.md are a guess, and haven't been tried on an editor's ears.
- **Does a misread word count as supplied?** Here the edit may keep one, since SPEC.md says to weigh misreadings. But it's then listed for rerecording as well, so that none goes out unnoticed.

## Rules that must always hold
1. Every word of the script is in the edit exactly once and in order, or is listed for rerecording. Nothing else that the narrator said gets in.
2. No splice falls inside a word.
3. A rejected take is never used.
4. The new edit never scores worse than a valid old one.
5. A misreading that stays in the edit is listed for rerecording, and the narrator is never asked to reread a sentence that the edit has right.
