# The two feeds

Both providers answer GET requests with JSON. A field marked `?` may be missing or null, and fields
that aren't listed are ignored. Periods are 1 and 2, then 3 and 4 for extra time, and 5 for a
shoot-out. A list of events stays as it was first published, and all changes are in the corrections.

## Arrow
The token goes in `Authorization: Bearer`.

| Path | Answer |
|-|-|
| `/matches/ID` | `{date, home, away}`, where a team is `{name, players: [{id, shirt, name}]}` |
| `/matches/ID/events?page=N` | `{page, total, items}`. Pages count from 1, and `total` counts the different items of all pages |
| `/matches/ID/corrections?page=N` | The same, with items `{action: "upsert", revision, event}` or `{action: "delete", revision, id}` |

An event is `{id, seq, period, minute, second, type_id, is_home, player_id?, x?, y?, success?, own_goal?}`.

- Identifiers are numbers, and revisions count from 1.
- The clock runs through the match, so the second half starts at minute 45.
- `x` and `y` are percentages from the bottom left corner, and the side that acts attacks to the right.
- An own goal has `own_goal: true`, and belongs to the side of the player who scored it.

| `type_id` | Meaning |
|-|-|
| 1 to 5 | pass, throw-in, free kick, corner, kick-off |
| 10 to 13 | tackle, interception, clearance, foul committed |
| 20 to 24 | shot wide, shot blocked, shot saved, goal, save |
| 30 to 32 | yellow card, second yellow (a red card), red card |
| 40 | substitution, with the player who leaves |

## Beacon
The key goes in `X-Api-Key`.

| Path | Answer |
|-|-|
| `/games/ID` | `{date, pitch: {length, width}, homeAttacks, home, away}`, where a team is `{id, name, lineup: [{id, jersey, name}]}` |
| `/games/ID/actions` | `{items, next}`. The next page is at `?cursor=NEXT`, and on the last page `next` is null |
| `/games/ID/amendments` | The same, with items `{status: "revised", version, action}` or `{status: "retracted", version, id}` |

An action is `{id, index, period, ms, name, result?, team, player?, at?}`.

- Identifiers are text, and versions count from 1.
- `ms` counts from the start of Beacon's video of that period.
- `at` is `[x, y]`, in metres right of and above the centre spot. `homeAttacks` has `"left"` or
  `"right"` for each period.
- An own goal is credited to the team that gains by it.
- The results `complete` and `won` are successes, and `incomplete` and `lost` are failures.

| `name` | Meaning |
|-|-|
| `own_goal` | own goal |
| any other, with the result `goal` | goal |
| `shot`, `penalty` | shot, with the result `wide`, `blocked` or `saved` |
| `pass`, `cross`, `goal_kick` | pass |
| `challenge` | tackle |
| `card` | card, with the result `yellow`, `second_yellow` or `red` |
| `kickoff`, `throw_in`, `free_kick`, `corner`, `interception`, `clearance`, `foul`, `save`, `substitution` | as named |
