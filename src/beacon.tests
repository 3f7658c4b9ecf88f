import error

const details = `
  {"date":"2027-01-02","pitch":{"length":100,"width":64},"homeAttacks":["right","left"],
  "home":{"id":"ASH","name":"Ashby","lineup":[{"id":"reed","jersey":9,"name":"S. Reed"}]},
  "away":{"id":"BEX","name":"Bexley","lineup":[{"id":"hale","jersey":4,"name":"J. Hale"}]}}
  `

const plain = Action {
  id: "a",
  index: 1,
  period: 1,
  ms: 0,
  name: "pass",
  result: none,
  team: "ASH",
  player: none,
  at: none,
}

const last_page = `{"items":[],"next":null}`

fn page(id: Str, index: Int, next: Text?) -> Text {
  json.encode(Page<Action> { items: [Action { ..plain, id, index }], next: some(next) })
}

// Beacon answers with the game's details, and then with these bodies in turn.
fn downloaded(bodies: [Text]) -> List<Event> {
  var http = web.FakeHttp { replies: [web.reply(200, details)] }
  for body in bodies { http.replies.push(web.reply(200, body)) }
  with Http = edit http {
    download(web.Client { site: web.site("https://beacon.example") }, "g").events
  }
}

fn translated(action: Action) -> Event {
  action.translate(json.decode<Game>(details), TeamSheet([]))
}

test "every page of actions and amendments is read, even past an empty one" {
  found = downloaded([
    page("a", 1, "p2"),
    `{"items":[],"next":"p3"}`,
    page("b", 2, none),
    `{"items":[{"status":"retracted","version":1,"id":"a"}],"next":"p2"}`,
    `
      {"next":null,"items":[{"status":"revised","version":1,"action":
      {"id":"c","index":1,"period":1,"ms":5,"name":"challenge","team":"BEX","player":"hale"}}]}
      `,
  ])
  expect found.map(event => "{event.id} {event.kind.name}") == ["c tackle", "b pass"]
  expect found[0].player == :listed(Member { side: :away, shirt: 4, name: "J. Hale" })
}

test "pages that circle, or lose their link, are refused" {
  expect downloaded([
    page("a", 1, "x"),
    page("b", 2, "y"),
    page("c", 3, "x"),
  ]) fails PagingFault.circular
  expect downloaded([`{"items":[]}`, last_page]) fails PagingFault.unlinked
  expect downloaded([page("a", 1, "gone")]) fails error.Error { cause: :missing, .. }
}

test "positions are scaled to the standard pitch, and turned round when ends change" {
  attack = Action { ..plain, at: (40.0, -16.0), team: each("ASH", "BEX") }
  expect translated(attack).spot == Spot { x: 945, y: 170 }
  expect translated(Action { ..attack, period: 2 }).spot == Spot { x: 105, y: 510 }
}

test "an own goal moves to the side of the player who scored it" {
  event = translated(Action { ..plain, name: "own_goal", result: "goal", team: "ASH" })
  expect event.kind == :own_goal and event.side == :away
}

test "anything that ends in a goal is a goal" {
  expect kind_of(each("shot", "penalty", "corner", "free_kick", "scorpion"), "goal") == :goal
}

test "a shot with an unknown result isn't taken for a miss" {
  event = translated(Action { ..plain, name: "shot", result: "scored" })
  expect event.kind == :untranslated and event.label == "shot/scored"
}

test "values that can't be right are refused" {
  expect translated(Action { ..plain, period: 0 }) fails Flaw.half
  expect translated(Action { ..plain, ms: 1_798_900_000_000 }) fails Flaw.time
  expect translated(Action { ..plain, team: "XYZ" }) fails Flaw.team
  expect translated(Action { ..plain, at: (4000.0, 0.0) }) fails Flaw.position
  expect translated(Action { ..plain, period: 3, at: (0.0, 0.0) }) fails Flaw.direction
}

test "no action causes a panic" (action: Action, game: Game) {
  _ = Action { ..action, team: game.home.id }.version(0, game, TeamSheet([]))
}
