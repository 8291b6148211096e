import ./state { Stamp }

test "a trip that has departed is no deadline, and shares its day with no other" {
  day = Date.of(2027, 3, 1) else never
  var db = State {}
  for (id, hour) in [("early", 9), ("late", 15)] {
    at = time.TimeOfDay.of(hour, 0, 0) else never
    db.trips.insert(id, Trip { plan: Plan { name: id, date: day, time: at, stop_ids: ["ashby"] } })
  }

  expect visits(db, runs(db), "ashby", day).next?.trip_id == "early"
  expect schedule.is_shared_day(runs(db), "ashby", day, day)

  departed = Stamp { user_id: "dai", at: Moment.epoch() }
  expect db.trips.update("early", trip => { trip.departed = departed })
  found = visits(db, runs(db), "ashby", day)
  expect found.next?.trip_id == "late" and found.following is none
  expect not schedule.is_shared_day(runs(db), "ashby", day, day)
}
