import ./samples { account_of, event_at }
import ./timeline { Choices }

test "a disputed goal is written with each field's source and both versions" {
  arrow = account_of([event_at(0, :kick_off), event_at(60, :goal, shirt: 9, id: "a2")])
  beacon = account_of([event_at(30, :kick_off), event_at(91, :goal, shirt: 7, x: 95, id: "b2")])
  choices = Choices { tolerance_ms: 3000, preferred: :arrow, lowest_listed: :goal }
  written = json.parse(render(timeline.build(arrow, beacon, choices)))

  expect written.at("offsets").json() == `[{"half":"first","beacon_ahead_ms":30500,"landmarks":2}]`
  expect written.at("to_check").json() == `[{"number":2,"priority":"goal","about":["player"]}]`

  goal = written.at("timeline").item(1)
  expect goal.at("number").int() == 2
  expect goal.at("kind").json() == `{"value":"goal","source":"both"}`
  expect goal.at("player").json()
    == `{"value":{"team":"home","shirt":9,"name":"Player"},"source":"arrow"}`
  expect goal.at("position").json() == `{"value":{"x":95.0,"y":34.0},"source":"beacon"}`
  expect goal.at("arrow").at("id").text() == "a2"
  expect goal.at("beacon").at("time_ms").int() == 91_000
  expect goal.at("beacon").at("player").at("shirt").int() == 7
}
