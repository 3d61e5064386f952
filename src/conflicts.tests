import ./samples { SmallLog, SmallMargin, SmallSightings, exact, model_offsets, seen, stay }

test "the pair that conflicts is picked out from the rest" {
  yard = Yard(exact([stay("rex", 0, 100), stay("bo", 100, 200)]))
  (early_bo, late_rex) = (seen(40, ["bo"]), seen(60, ["rex"]))
  expect find(yard, [seen(30, ["rex"]), early_bo, seen(50, ["bo"])]) is none
  expect find(yard, [seen(30, ["rex"]), early_bo, late_rex]) == [early_bo, late_rex]
  expect find(yard, []) is none
}

test "an identification that the log rules out is reported alone" {
  yard = Yard(exact([stay("rex", 0, 100), stay("bo", 100, 200)]))
  expect find(yard, [seen(0, ["rex"]), seen(5, ["cy"])]) == [seen(5, ["cy"])]
  expect find(yard, [seen(0, ["rex"]), seen(5, ["rex", "bo"])]) == [seen(5, ["rex", "bo"])]
}

test "with repeat visits, three can conflict though any two agree" {
  // Rex is with Bo, then Bo with Cy, then Cy with Rex, but they're never all together.
  yard = Yard(exact([
    stay("rex", 0, 10),
    stay("bo", 0, 20),
    stay("cy", 10, 30),
    stay("rex", 20, 30),
    stay("di", 0, 30),
  ]))
  (rex, bo, cy, di) = (seen(5, ["rex"]), seen(5, ["bo"]), seen(5, ["cy"]), seen(5, ["di"]))
  expect find(yard, [rex, bo]) is none and find(yard, [bo, cy]) is none
  expect find(yard, [rex, cy]) is none
  expect find(yard, [di, rex, bo, di, rex, cy, di]) == [bo, rex, cy]
}

fn is_minimal_conflict(log: DayLog, group: [Sighting]) -> Bool {
  model_offsets(log, group).is_empty() and group.all(left_out => {
    not model_offsets(log, group.filter(each_one => each_one != left_out)).is_empty()
  })
}

test "a conflict is real, and needs each of its pictures" (
  stays: SmallLog,
  margin: SmallMargin,
  small: SmallSightings,
) {
  sightings = samples.sightings_of(small)
  for log in samples.logs_of(stays, margin) {
    match find(Yard(log), sightings) {
      none => expect not model_offsets(log, sightings).is_empty()
      some(found) => {
        expect is_minimal_conflict(log, found)

        // There's nearly always a pair, so this is seldom reached through `find`.
        expect is_minimal_conflict(log, find_group(Yard(log), sightings))
      }
    }
  }
}
