const today = Date.parse("2027-03-01") else never

fn run(leaves: Str, stop_ids: List<Text>) -> Run {
  (date, of_day) = leaves.cut(' ')
  departure = Departure {
    trip_id: leaves,
    date: Date.parse(date) else never,
    time: TimeOfDay.parse(of_day else "09:00") else never,
  }

  Run { departure, stop_ids }
}

test "a deadline skips trips that have lapsed or go elsewhere" {
  runs = [
    run("2027-04-02", ["ashby"]),
    run("2027-03-02", ["brook"]),
    run("2027-05-01", ["ashby"]),
    run("2027-02-28 23:59", ["ashby"]),
    run("2027-03-05", ["brook", "ashby"]),
  ]

  found = visits(runs, "ashby", today)
  expect found.next?.trip_id == "2027-03-05" and found.following?.trip_id == "2027-04-02"
  expect found.extra_days() == 28
  expect visits(runs, "carr", today) == Visits { next: none, following: none }
}

test "a wait counts calendar days, and not hours" {
  overnight = [run("2027-03-01 23:00", ["ashby"]), run("2027-03-02 01:00", ["ashby"])]
  expect visits(overnight, "ashby", today).extra_days() == 1
  same_day = [run("2027-03-01 00:00", ["ashby"]), run("2027-03-01 23:59", ["ashby"])]
  expect visits(same_day, "ashby", today).extra_days() == 0
  expect visits(same_day[..1], "ashby", today).extra_days() is none
}

test "no planned wait is as bad as an unplanned one, and any deadline comes before none" {
  far_off = [run("2027-03-02", ["ashby", "brook"]), run("9999-12-31", ["ashby", "carr"])]
  in_order =
    ["dale", "carr", "ashby", "brook"].sorted_by(id => visits(far_off, id, today).urgency())
  expect in_order == ["brook", "ashby", "carr", "dale"]
}

expect visits([], "ashby", today).next is none
