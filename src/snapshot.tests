import ./samples { show }

fn refusal(source: Str) -> Text {
  _ = parse(source) catch e { return e.message() }
  "accepted"
}

test "a desk's part has its own controls, and only the gains that it owns" {
  snapshot = parse(show)
  expect json.encode(snapshot.part_for(:foh)) == `{"gains":{"vocal":31.50},"controls":{"fader":-3}}`
  expect json.encode(snapshot.part_for(:monitor)) == `{"gains":{"kick":12},"controls":{"fader":-6}}`
  expect json.encode(snapshot.part_for(:broadcast)) == `{"gains":{},"controls":{"mute":false}}`
}

test "a snapshot may set nothing" {
  expect refusal(`{"owners":{},"desks":{"foh":{},"monitor":{},"broadcast":{}}}`) == "accepted"
}

test "every gain needs an owner, and every owner a gain" {
  expect refusal(show.replace(`"kick": 13`, `"snare": 13`))
    == `broadcast has a gain for "snare", which has no owner`
  expect refusal(show.replace(`, "kick": 12`, "")) == `monitor owns "kick", but has no gain for it`
}

test "a malformed snapshot is refused" {
  source = each(
    "",
    `{"owners":{},"desks":{"foh":{},"monitor":{}}}`,
    show.replace(`"kick": "monitor"`, `"kick": "monitor", "kick": "foh"`),
    show.replace(`"kick": "monitor"`, `"kick": "monitor", "\u006bick": "foh"`),
    show.replace(`"kick": 12`, `"kick": 12, "kick": 60`),
    show.replace(`"kick": "monitor"`, `"kick": "lighting"`),
    show.replace("controls", "control"),
    show.replace("31.50", `"loud"`),
  )

  expect parse(source) fails :malformed(_)
}

test "the refusal of a malformed snapshot says where it's wrong" {
  expect refusal(`{"owners":{},"desks":{"foh":{},"monitor":{}}}`).contains("desks.broadcast")
}

fn parts(snapshot: Snapshot) -> List<Text> {
  Desk.all.map(desk => json.encode(snapshot.part_for(desk)))
}

test "of two snapshots in one, the second has the last word and the first keeps the rest" {
  var both = parse(show)
  both.follow_with(parse(show.replace("31.50", "20.0").replace(`"fader": -3`, `"eq": [0.70]`)))
  expect parts(both) == [
    `{"gains":{"vocal":20.0},"controls":{"fader":-3,"eq":[0.70]}}`,
    `{"gains":{"kick":12},"controls":{"fader":-6}}`,
    `{"gains":{},"controls":{"mute":false}}`,
  ]
}

test "a preamp that changes owners between two snapshots goes through the second's alone" {
  desks = `"desks":{"foh":{},"monitor":{},"broadcast":{"gains":{"vocal":7}}}`
  var both = parse(show)
  both.follow_with(parse(`{"owners":{"vocal":"broadcast"},` + desks + "}"))
  expect parts(both) == [
    `{"gains":{},"controls":{"fader":-3}}`,
    `{"gains":{"kick":12},"controls":{"fader":-6}}`,
    `{"gains":{"vocal":7},"controls":{"mute":false}}`,
  ]
}
