const details = `
  {"date":"2027-01-02",
  "home":{"name":"Ashby","players":[{"id":109,"shirt":9,"name":"Sam Reed"}]},
  "away":{"name":"Bexley","players":[{"id":204,"shirt":4,"name":"Joe Hale"}]}}
  `

const plain = Record {
  id: 1,
  seq: 1,
  period: 1,
  minute: 0,
  second: 0.0,
  type_id: 1,
  is_home: true,
  player_id: none,
  x: none,
  y: none,
  success: none,
}

fn page(number: Int, total: Size, ids: [Int]) -> Text {
  json.encode(Page { page: number, total, items: ids.map(id => Record { ..plain, id, seq: id }) })
}

// Arrow answers with the match's details, and then with these bodies in turn.
fn downloaded(bodies: [Text]) -> List<Event> {
  var http = web.FakeHttp { replies: [web.reply(200, details)] }
  for body in bodies { http.replies.push(web.reply(200, body)) }
  with Http = edit http {
    download(web.Client { site: web.site("https://arrow.example") }, "7").events
  }
}

fn translated(record: Record) -> Event { record.translate(TeamSheet([])) }

test "every page of events and corrections is read" {
  found = downloaded([
    page(1, 3, [1, 2]),
    page(2, 3, [3]),
    `{"page":1,"total":2,"items":[{"action":"delete","revision":1,"id":2}]}`,
    `
      {"page":2,"total":2,"items":[{"action":"upsert","revision":1,"event":
      {"id":3,"seq":3,"period":1,"minute":2,"second":5,
      "type_id":23,"is_home":true,"player_id":109}}]}
      `,
  ])
  expect found.map(event => "{event.id} {event.kind.name}") == ["1 pass", "3 goal"]
  expect found[1].player == :listed(Member { side: :home, shirt: 9, name: "Sam Reed" })
}

test "pages that don't make up the whole list are refused" {
  expect downloaded([page(1, 2, [1]), page(1, 2, [1])]) fails PagingFault.wrong_page
  expect downloaded([page(1, 2, [1]), page(2, 3, [2])]) fails PagingFault.changed
  expect downloaded([page(1, 2, [1]), page(2, 2, [])]) fails PagingFault.miscounted
  expect downloaded([page(1, 2, [1]), page(2, 2, [2, 3])]) fails PagingFault.miscounted
}

test "an item that's repeated doesn't stand in for one that's still to come" {
  found = downloaded([page(1, 3, [1, 2]), page(2, 3, [2]), page(3, 3, [3]), page(1, 0, [])])
  expect found.map(event => event.id) == ["1", "2", "3"]
}

test "times count from the start of their own half" {
  expect translated(Record { ..plain, minute: 46, second: 1.5 }).time == 2_761_500
  expect translated(Record { ..plain, period: 2, minute: 46, second: 1.5 }).time == 61_500
}

test "the away side's positions are turned round" {
  attack = Record { ..plain, x: 90.0, y: 25.0 }
  expect translated(attack).spot == Spot { x: 945, y: 170 }
  expect translated(Record { ..attack, is_home: false }).spot == Spot { x: 105, y: 510 }
}

test "an own goal is its own kind, and an unknown type is kept" {
  expect translated(Record { ..plain, type_id: 23, own_goal: true }).kind == :own_goal
  expect translated(Record { ..plain, type_id: 99 }).kind == :untranslated
}

test "numbers that can't be right are refused" {
  expect translated(Record { ..plain, period: each(0, 6) }) fails :half
  expect translated(Record { ..plain, second: 1.0e300 }) fails :time
  expect translated(Record { ..plain, minute: 2_000_000_000 }) fails :time
  expect translated(Record { ..plain, x: 900.0, y: 1.0 }) fails :position
  expect translated(Record { ..plain, x: 50.0 }) fails :position
}

test "no record causes a panic" (record: Record) { _ = record.version(0, TeamSheet([])) }
