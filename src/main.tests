// These tests run the real main against fakes of both providers, on a simulated network and clock.
import json
import server/scenarios {
  Behavior, CommandResult, FakeResponse, PeerRequest, Peers, peer_address, run_command, set_peer,
  set_peer_behavior,
}

with scenarios

// ## A short match
//
// Arrow withdraws a foul, and Beacon changes its first scorer to agree with Arrow. They still
// disagree about who scored the second goal.

const arrow_details = `
  {"date":"2027-01-02",
  "home":{"name":"Ashby","players":[{"id":109,"shirt":9,"name":"Sam Reed"}]},
  "away":{"name":"Bexley","players":[{"id":204,"shirt":4,"name":"Joe Hale"}]}}
  `

const arrow_events = `
  {"id":1,"seq":1,"period":1,"minute":0,"second":0,"type_id":5,"is_home":true}
  {"id":2,"seq":2,"period":1,"minute":3,"second":0,"type_id":13,"is_home":true}
  {"id":3,"seq":3,"period":1,"minute":5,"second":0,"type_id":10,"is_home":false,"x":20,"y":50}
  {"id":4,"seq":4,"period":1,"minute":9,"second":30,"type_id":23,"is_home":true,"player_id":109}
  {"id":5,"seq":5,"period":2,"minute":45,"second":0,"type_id":5,"is_home":false}
  {"id":6,"seq":6,"period":2,"minute":50,"second":0,"type_id":23,"is_home":true,"player_id":109}
  `

const arrow_corrections = `{"action":"delete","revision":1,"id":2}`

const beacon_details = `
  {"date":"2027-01-02","pitch":{"length":100,"width":64},"homeAttacks":["left","right"],
  "home":{"id":"H","name":"Ashby FC","lineup":[{"id":"sr","jersey":9,"name":"S. Reed"}]},
  "away":{"id":"A","name":"Bexley FC","lineup":[{"id":"jh","jersey":4,"name":"J. Hale"}]}}
  `

const beacon_actions = `
  {"id":"a","index":1,"period":1,"ms":40000,"name":"kickoff","team":"H"}
  {"id":"b","index":2,"period":1,"ms":100000,"name":"cross","result":"complete","team":"H"}
  {"id":"c","index":3,"period":1,"ms":342000,"name":"challenge","team":"A","at":[-28,0]}
  {"id":"d","index":4,"period":1,"ms":610000,"name":"own_goal","team":"H","player":"jh"}
  {"id":"e","index":5,"period":2,"ms":-5000,"name":"kickoff","team":"A"}
  {"id":"f","index":6,"period":2,"ms":296000,"name":"own_goal","team":"H","player":"jh"}
  `

const beacon_amendment = `
  {"status":"revised","version":1,"action":
  {"id":"d","index":4,"period":1,"ms":610000,"name":"shot","result":"goal","team":"H","player":"sr"}}
  `

// ## The fake providers, which send one item on each page

shared type Providers {}

Providers is Peers {
  fn respond(edit self, request: PeerRequest) -> FakeResponse {
    // Each provider gets its own credential, and never the other's.
    is_arrow = request.peer == "arrow"
    expect (request.header("authorization") == "Bearer placeholder-token") == is_arrow
    expect (request.header("x-api-key") == "placeholder-key") != is_arrow

    match request.route {
      ["GET", "matches", "7"] => FakeResponse { body: arrow_details }
      ["GET", "matches", "7", "events"] => numbered_page(request, arrow_events.lines())
      ["GET", "matches", "7", "corrections"] => numbered_page(request, [arrow_corrections])
      ["GET", "games", "g" | "untagged"] => FakeResponse { body: beacon_details }
      ["GET", "games", "replay"] => FakeResponse { body: beacon_details.replace("01-02", "01-12") }
      ["GET", "games", "untagged", _] => FakeResponse { body: `{"items":[],"next":null}` }
      ["GET", "games", _, "actions"] => linked_page(request, beacon_actions.lines())
      ["GET", "games", _, "amendments"] => linked_page(request, [beacon_amendment])
      else => FakeResponse { status: 404 }
    }
  }
}

with Peers = Providers {}

fn numbered_page(request: PeerRequest, items: [Str]) -> FakeResponse {
  page = request.query["page"].to_int() else panic("a page is a number")
  FakeResponse {
    body: json.object()
      .put("page", page)
      .put("total", items.size)
      .raw_list("items", [items[page - 1]])
      .finish(),
  }
}

// The cursor has characters that mean something in a query.
fn linked_page(request: PeerRequest, items: [Str]) -> FakeResponse {
  cursor = request.query.get("cursor") else "0"
  at = cursor.trim_prefix("+/&=").to_int() else panic("the cursor comes back as it was sent")
  next = if at + 1 < items.size { json.quote("+/&={at + 1}") } else { "null" }
  FakeResponse { body: "\{\"items\":[{items[at]}],\"next\":{next}\}" }
}

fn with_providers(story: fn()) {
  variables: [Str] = [
    "ARROW_URL={peer_address("arrow")}",
    "ARROW_TOKEN=placeholder-token",
    "BEACON_URL={peer_address("beacon")}",
    "BEACON_KEY=placeholder-key",
  ]
  scenarios.run(main, autostart: false, settings: variables, story)
}

fn expect_refusal(arguments: Str, exit_code: Int, reason: Str) {
  run = run_command(arguments)
  expect run.exit_code == exit_code and run.stdout.is_empty()
  expect run.stderr.contains(reason)
}

// ## Tests

const whole_report = """
  Ashby v Bexley, 2027-01-02
  1st half: Beacon's clock is 40.0 s ahead, going by 2 landmarks
  2nd half: Beacon's clock is 5.0 s behind, going by 1 landmark

  TO CHECK ON VIDEO
  No.  Half         Time  Priority  About               Versions
    6  2nd half  50:00.0  goal      kind, team, player  Arrow:  home goal by #9 Sam Reed
                                                        Beacon: away own_goal by #4 J. Hale
    2  1st half  01:00.0  minor     omission            Arrow:  nothing
                                                        Beacon: home pass, succeeded

  TIMELINE (sources: [A] Arrow, [B] Beacon, [AB] both)
  No.  Half      Time          Event          Team       Player            Position          Outcome        Arrow  Beacon
    1  1st half  00:00.0 [AB]  kick_off [AB]  home [AB]  -                 -                 -              1      a
    2  1st half  01:00.0 [B]   pass [B]       home [B]   -                 -                 succeeded [B]  -      b
    3  1st half  05:00.0 [A]   tackle [AB]    away [AB]  -                 (84.0, 34.0) [A]  -              3      c
    4  1st half  09:30.0 [AB]  goal [AB]      home [AB]  #9 Sam Reed [AB]  -                 -              4      d
    5  2nd half  45:00.0 [AB]  kick_off [AB]  away [AB]  -                 -                 -              5      e
    6  2nd half  50:00.0 [A]   goal [A]       home [A]   #9 Sam Reed [A]   -                 -              6      f

  """

test "two corrected feeds become one timeline" {
  with_providers(() => {
    expect run_command("7 g") == CommandResult { exit_code: 0, stdout: whole_report }
  })
}

test "the options choose the tolerance, the preferred provider and what's listed" {
  with_providers(() => {
    // The two tackles are 2 s apart, so this splits them and moves the last goal to number 7.
    run = run_command("7 g --json --tolerance 1999ms --prefer beacon --check goal")
    written = json.parse(run.stdout)
    expect written.at("to_check").json()
      == `[{"number":7,"priority":"goal","about":["kind","team","player"]}]`
    expect written.at("timeline").item(6).at("kind").json()
      == `{"value":"own_goal","source":"beacon"}`
  })
}

test "whatever fails, it prints the whole report or nothing" {
  with_providers(() => {
    run = simulate(() => run_command("7 g"))
    expect run.stdout == if run.exit_code == 0 { whole_report } else { "" }
  })
}

test "there's no timeline without the corrections" {
  with_providers(() => {
    (peer, path, title) = each(
      ("arrow", "/matches/7/corrections", "Arrow"),
      ("beacon", "/games/g/amendments", "Beacon"),
    )
    set_peer_behavior(
      peer,
      each(
        Behavior { path, response: :status(404) },
        Behavior { path, response: :status(503) },
        Behavior { path, body: "<html>" },
      ),
    )
    expect_refusal("7 g", 1, "can't read {title}'s feed")
  })
}

test "a server error is tried four times" {
  with_providers(() => {
    set_peer("arrow", :status(500))
    since = scenarios.checkpoint()
    expect run_command("7 g").exit_code == 1
    expect since.outgoing_calls("GET /matches/7").size == 4
  })
}

test "matches on different days are refused" {
  with_providers(() => {
    expect_refusal("7 replay", 1, "Arrow's was on 2027-01-02, and Beacon's on 2027-01-12")
  })
}

test "halves that can't be aligned are printed unpaired, with their goals to check" {
  with_providers(() => {
    run = run_command("7 untagged --json --check goal")
    expect run.exit_code == 3
    expect json.parse(run.stdout).at("to_check").items().count() == 2
  })
}

test "a wrong option or setting exits with 2" {
  with_providers(() => {
    expect_refusal("7", 2, "BEACON_GAME")
    expect_refusal("7 g --tolerance=-1s", 2, "--tolerance")
    expect_refusal("ARROW_URL=nonsense 7 g", 2, "ARROW_URL")
  })
}
