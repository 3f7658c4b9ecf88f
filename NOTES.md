# Notes

## Open questions
- **Who are the two providers?** SPEC.md names neither, and gives no API. The program reads two
  invented ones, Arrow and Beacon, which FEEDS.md describes. A real provider needs its own module
  in place of one of theirs.
- **Does the club keep its own table of player identifiers?** None was given, so a player is the
  same in both feeds if both team sheets give them the same side and shirt number.
- **What is the time tolerance, and whose word wins a conflict?** Both are options. The defaults
  are 3 seconds and Arrow.

## What must always hold
1. Every event that survives its provider's corrections is in exactly one combined event, and
   nothing else is in the timeline.
2. Each provider's events stay in that provider's order.
3. Events from different halves are never paired, and nor are events that are further apart than
   the tolerance once the clocks are lined up.
4. A disagreement about a goal is always on the list to check, whatever the options.
5. An event's latest correction is the one that counts, and an older version never comes back.
6. A field is never credited to a provider that didn't report that value.
7. Part of a feed is never passed off as the whole match.

## Other rules
- A provider's order is by half, then its sequence number, then its clock.
- The highest revision of an event wins, and may add it or bring it back after a withdrawal.
  Withdrawing an event that was never published does nothing, and an exact repeat counts once.
- A feed is refused if its pages don't add up, its team sheet repeats an identifier or a shirt, an
  event has two different latest versions, or a surviving event has an impossible period, team,
  time (over a day) or position (a whole pitch outside the lines).
- Two feeds with different dates are refused. Team names aren't compared, and both feeds have to
  call the same team the home side.
- A call is tried up to four times, for 10 seconds each.
- The two periods of extra time and a shoot-out are each treated as a half.
- Landmarks are kick-offs, corners, shots and goals. A half's offset is the median of the largest
  group that agrees to within 4 seconds. There's none if a separate group is as large, or if the group
  has under half the landmarks of the provider with fewer. Beacon's times are then left as they are.
- Only related kinds are paired: passes and restarts; tackles, interceptions, clearances and fouls;
  shots and goals; cards; saves; substitutions.
- Unless one is a goal, events of one side aren't paired if both the player and the place differ,
  and events of opposite sides are paired only if the kind and the place agree.
- Positions within 10 m, times within the tolerance, and a detail that one provider leaves out
  aren't disagreements. A missing scorer is one.
- The other provider fills a gap in the preferred one's event only if they agree on its kind and side.
- Unknown event types and player identifiers are kept, with a warning. An unknown type is never paired.
- If the team sheets give one shirt to different names, there's a warning, and that shirt's goals
  are listed to check.
