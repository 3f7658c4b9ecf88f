# The two feeds

Both providers answer GET requests with JSON. A field marked `?` may be missing or null, and fields
that aren't listed are ignored. Periods are 1 and 2, then 3 and 4 for extra time, and 5 for a
shoot-out. A list of events stays as it was first published, and all changes are in the corrections.

## Arrow
The token goes in `Authorization: Bearer`.

| Path | Answer |
|-|-|
| `/matches/ID` | `{date, home, away}`, where a team is `{name, players: [{id, shirt, name}]}` |
| `/matches/ID/events?page=N` | `{page, total, items}`. Pages count from 1, and `total` counts the items of all pages |
| `/matches/ID/corrections?page=N` | The same, with items `{action: "upsert", revision, event}` or `{action: "delete", revision, id}` |

An event is `{id, seq, period, minute, second, type_id, is_home, player_id?, x?, y?, success?, own_goal?}`.

- Identifiers are numbers, and revisions count from 1.
- The clock runs through the match, so the second half starts at minute 45.
- `x` and `y` are percentages from the bottom left corner, and the side that acts attacks to the right.
- An own goal has `own_goal: true`, and belongs to the side of the player who scored it.

| `type_id` | Meaning |
|-|-|
| 1 to 5 | pass, throw-in, free kick, corner, kick-off |
| 10 to 13 | tackle, interception, clearance, foul committed |
| 20 to 24 | shot wide, shot blocked, shot saved, goal, save |
| 30 to 32 | yellow card, second yellow (a red card), red card |
| 40 | substitution, with the player who leaves |
