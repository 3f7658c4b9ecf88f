"""Makes up a match, and has each provider record it in its own way, with its own mistakes.

An event's identifier in each feed comes from its place in the true match, so a test can tell
whether two events were rightly paired.
"""
import random
from dataclasses import dataclass, replace

SURNAMES = {
    "home": "Abbott Baines Cole Dunn Eze Frost Gill Hart Reed Muñoz Shaw".split(),
    "away": "Lowe Marsh Nash Hale Okafor Price Quinn Rowe Sykes Tate Vance".split(),
}
BEACON_AHEAD_SECONDS = {1: 83.0, 2: -12.5}

# Each kind has its frequency, Arrow's type_id, and Beacon's name and result.
KINDS = {
    "pass": (720, 1, "pass", "complete"),
    "throw_in": (40, 2, "throw_in", "complete"),
    "free_kick": (20, 3, "free_kick", "complete"),
    "corner": (6, 4, "corner", "complete"),
    "tackle": (70, 10, "challenge", "won"),
    "interception": (50, 11, "interception", None),
    "clearance": (55, 12, "clearance", None),
    "foul": (20, 13, "foul", None),
    "shot": (15, 20, "shot", "wide"),
    "yellow_card": (2, 30, "card", "yellow"),
    "kick_off": (0, 5, "kickoff", None),
    "goal": (0, 23, "shot", "goal"),
}


@dataclass
class Action:
    number: int
    period: int
    seconds: float
    kind: str
    side: str
    shirt: int
    along: float  # shares of the pitch, with the home side attacking to the right
    across: float


def play(rng, size):
    """Returns what really happened. There are two goals in each half."""
    actions = []
    side, along, across = "home", 0.5, 0.5
    per_half = size // 2
    for period in (1, 2):
        times = [0] + sorted(rng.uniform(0, 2820) for _ in range(per_half - 1))
        fixed = {0: "kick_off", per_half // 3: "goal", 2 * per_half // 3: "goal"}
        for at, seconds in enumerate(times):
            kind = fixed.get(at) or rng.choices(list(KINDS), [row[0] for row in KINDS.values()])[0]
            if rng.random() < 0.25:
                side = "away" if side == "home" else "home"
            along, across = (min(1, max(0, rng.gauss(share, 0.15))) for share in (along, across))
            if kind == "kick_off":
                along, across = 0.5, 0.5
            if kind in ("shot", "goal"):
                along, across = rng.gauss(0.88 if side == "home" else 0.12, 0.03), rng.gauss(0.5, 0.1)
            actions.append(Action(len(actions), period, seconds, kind, side, rng.randint(2, 11), along, across))
    return actions


def watch(rng, actions):
    """Returns what one provider's tagger saw. Taggers get goals right, apart from time and place."""
    seen = []
    for action in actions:
        if action.kind != "goal" and rng.random() < 0.04:
            continue
        if action.kind != "goal" and rng.random() < 0.01:
            action = replace(action, shirt=rng.randint(2, 11))
        seen.append(replace(
            action,
            seconds=action.seconds + rng.gauss(0, 0.5),
            along=rng.gauss(action.along, 0.015),
            across=rng.gauss(action.across, 0.02),
        ))
    return seen


def arrow_event(action):
    _, type_id, _, result = KINDS[action.kind]
    minute, second = divmod(action.seconds + (action.period - 1) * 2700, 60)
    x, y = (action.along, action.across) if action.side == "home" else (1 - action.along, 1 - action.across)
    return {
        "id": action.number, "seq": action.number, "period": action.period,
        "minute": int(minute), "second": round(second, 1), "type_id": type_id,
        "is_home": action.side == "home", "player_id": arrow_player(action.side, action.shirt),
        "x": round(x * 100, 1), "y": round(y * 100, 1),
        "success": True if result in ("complete", "won") else None,
    }


def arrow_player(side, shirt):
    return (100 if side == "home" else 200) + shirt


def beacon_action(action):
    _, _, name, result = KINDS[action.kind]
    turn = 1 if action.period == 2 else -1
    return {
        "id": f"b{action.number}", "index": action.number, "period": action.period,
        "ms": round((action.seconds + BEACON_AHEAD_SECONDS[action.period]) * 1000),
        "name": name, "result": result, "team": action.side, "player": f"{action.side}-{action.shirt}",
        "at": [round(turn * (action.along - 0.5) * 100, 1), round(turn * (action.across - 0.5) * 64, 1)],
    }


def arrow_team(side, name):
    squad = enumerate(SURNAMES[side], 1)
    return {"name": name, "players": [{"id": arrow_player(side, n), "shirt": n, "name": last} for n, last in squad]}


def beacon_team(side, name):
    squad = enumerate(SURNAMES[side], 1)
    lineup = [{"id": f"{side}-{n}", "jersey": n, "name": last.upper().replace("Ñ", "N")} for n, last in squad]
    return {"id": side, "name": name, "lineup": lineup}


def feeds(seed=1, size=1800):
    """Returns everything that the providers publish, by its path."""
    rng = random.Random(seed)
    actions = play(rng, size)
    by_arrow, by_beacon = watch(rng, actions), watch(rng, actions)
    goals = [action for action in actions if action.kind == "goal"]

    # Only Arrow withdraws the first goal, and only Beacon gives the last one to a team-mate.
    reassigned = replace(goals[-1], shirt=9 if goals[-1].shirt != 9 else 10)
    return {
        "/matches/1001": {
            "date": "2027-01-02", "home": arrow_team("home", "Ashby"), "away": arrow_team("away", "Bexley"),
        },
        "/matches/1001/events": [arrow_event(action) for action in by_arrow],
        "/matches/1001/corrections": [{"action": "delete", "revision": 1, "id": goals[0].number}],
        "/games/ash-bex": {
            "date": "2027-01-02", "pitch": {"length": 100, "width": 64}, "homeAttacks": ["left", "right"],
            "home": beacon_team("home", "Ashby FC"), "away": beacon_team("away", "Bexley FC"),
        },
        "/games/ash-bex/actions": [beacon_action(action) for action in by_beacon],
        "/games/ash-bex/amendments": [{"status": "revised", "version": 1, "action": beacon_action(reassigned)}],
    }
