"""The passes that match a take to a script. latest_take.match runs them, and says why each is needed.

`speech` is a take's words without its marks. `said` is an index into a take's words, and `written`
is one into the script's. A placing is a map from `said` to `written`. Every pass but the last works
on `right`, a placing of the right words.
"""
