# Notes

## Open questions
- **Who are the two providers?** SPEC.md names neither, and gives no API. The program reads two
  invented ones, Arrow and Beacon, which FEEDS.md describes. A real provider needs its own module
  in place of one of theirs.
- **Does the club keep its own table of player identifiers?** None was given, so a player is the
  same in both feeds if both team sheets give them the same side and shirt number.
- **What is the time tolerance, and whose word wins a conflict?** Both are options. The defaults
  are 3 seconds and Arrow.

## What must always hold
1. Every event that survives its provider's corrections is in exactly one combined event, and
   nothing else is in the timeline.
2. Each provider's events stay in that provider's order.
3. Events from different halves are never paired, and nor are events that are further apart than
   the tolerance once the clocks are lined up.
4. A disagreement about a goal is always on the list to check, whatever the options.
5. An event's latest correction is the one that counts, and a withdrawn event never comes back.
6. A field is never credited to a provider that didn't report that value.
7. Part of a feed is never passed off as the whole match.
