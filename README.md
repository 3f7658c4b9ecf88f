# One Match From Two Feeds

Downloads two providers' accounts of a football match, applies their corrections, and aligns them
into one timeline with each field's source and a list of disagreements to check on video. The
providers, Arrow and Beacon, are invented, and [FEEDS.md](FEEDS.md) describes their APIs.

## Running it
Build it, and try it on a made-up match. demo/run.py serves both feeds while the command runs.

    stet build
    python3 demo/run.py tmp/main 1001 ash-bex --check goal
    python3 demo/run.py tmp/main 1001 ash-bex --json

The first report begins:

    Ashby v Bexley, 2027-01-02
    1st half: Beacon's clock is 83.2 s ahead, going by 17 landmarks
    2nd half: Beacon's clock is 12.3 s behind, going by 17 landmarks

    TO CHECK ON VIDEO
     No.  Half         Time  Priority  About     Versions
     300  1st half  16:16.5  goal      omission  Arrow:  nothing
                                                 Beacon: home goal by #5 EZE at (95.1, 31.6)
    1500  2nd half  75:56.6  goal      player    Arrow:  home goal by #4 Dunn at (99.3, 35.7)
                                                 Beacon: home goal by #9 REED at (99.9, 36.1)

Without the demo, set `ARROW_URL`, `ARROW_TOKEN`, `BEACON_URL` and `BEACON_KEY`, and give the command
each provider's identifier for the match, Arrow's first.

| Option | Meaning | Default |
|-|-|-|
| `--tolerance TIME` | Never pair events that are further apart than this | `3s` |
| `--prefer NAME` | Whose value to use where they differ: `arrow` or `beacon` | `arrow` |
| `--check NAME` | What to list: `goal`, `major` (adds shots, cards and substitutions) or `minor` (all) | `minor` |
| `--json` | Print JSON, which also has both providers' versions of every event | |

Times are by Arrow's clock. In JSON they count from the start of the half, and a provider's own
version keeps its own clock. Positions are metres on a 105 by 68 pitch, where the home side always
attacks toward x = 105, with y = 0 on its right.

It exits with 1 if there's no timeline, as when a feed can't be read, and with 2 for a wrong option
or setting. With 3, the report was printed, but some half has no clock offset and is left unpaired.

## What's proved
These hold for every timeline that's built from two translated feeds (src/timeline.stet):
- Every surviving event is in exactly one combined event, and each provider's order is kept.
- Paired events are from the same half, and within the tolerance once the estimated offset is taken off.
- A goal is on the list to check, whatever the options, if it's unpaired, or if its two versions
  differ in kind, team or scorer, or by more than 10 m. Comparing the scorers' names is only tested.
- A field is credited only to providers that reported that value. For a player, that means the side and
  the shirt, and for Beacon's time, its reading after the offset.

If a feed is accepted, an event survives exactly when its latest version stands, and survives once
(src/corrections.stet). The report isn't printed unless both downloads succeeded (src/main.stet).

## What's only tested
- Reading every page, retrying, refusing a broken feed, and translating players, positions and types.
- The clock offsets, and that the right events are paired. On ten made-up matches, over 99% of the
  pairs are right and over 99% of the true pairs are found. It hasn't met real providers' data.
- Which provider's value is chosen, the warnings, and disagreements that aren't about goals.
- Writing the timeline and the list as text or JSON.
