// These tests break each rule on purpose. The mutations never do, so nothing else would notice if a
// rule were weakened or removed.

// Returns the rule that this edit breaks, if Ann makes it in the given role.
fn broken_rule(role: Role, make_edit: fn(edit State)) -> Text? {
  before = State {}
  var after = copy before, tx = saved_state.fake_tx("ann", Moment.epoch(), role.rank)
  make_edit(edit after)
  saved_state.run_rules(before, after, edit tx)
  tx.broken_rule.map(rule => "{rule.text()}")
}

test "only a coordinator can set someone else's name" {
  expect broken_rule(:depot, db => db.names.put("ann", "Ann")) is none
  expect broken_rule(:coordinator, db => db.names.put("bo", "Bo")) is none
  expect broken_rule(each(:depot, :driver), db => db.names.put("bo", "Bo"))
    == "only a coordinator can set someone else's name"
}

test "only a coordinator changes the stops" {
  stop = Stop { name: "Fenwick", place: "" }
  expect broken_rule(:coordinator, db => db.stops.put("fenwick", stop)) is none
  expect broken_rule(each(:depot, :driver), db => db.stops.put("fenwick", stop))
    == "only a coordinator changes the stops"
}
