import tasks
import ./samples { SmallLog, SmallSightings, exact, model_offsets, seen, stay }

fn offsets(log: [Stay], sightings: [Sighting]) -> List<(Int, Int)> {
  fitting_offsets(PossibleTimes(exact(log)), sightings).list.map(span => (span.from, span.until))
}

test "each identification narrows the offset" {
  log = [stay("rex", 0, 100), stay("bo", 100, 200)]
  expect offsets(log, [seen(1090, ["rex"])]) == [(-1090, -990)]
  expect offsets(log, [seen(1090, ["rex"]), seen(1110, ["bo"])]) == [(-1010, -990)]
}

test "an animal that visits twice leaves two spans, and not the gap between them" {
  log = [stay("rex", 0, 10), stay("rex", 50, 60)]
  expect offsets(log, [seen(0, ["rex"])]) == [(0, 10), (50, 60)]
}

test "animals in one picture were in the yard together" {
  log = [stay("rex", 0, 100), stay("bo", 80, 200), stay("cy", 100, 120)]
  expect offsets(log, [seen(0, ["rex", "bo"])]) == [(80, 100)]
  expect offsets(log, [seen(0, ["rex", "cy"])]).is_empty()
}

expect offsets([stay("rex", 0, 10)], [seen(5, ["not logged"])]).is_empty()

test "stays that overlap don't multiply the spans" {
  log = List.filled_by(100, i => stay("rex", i, 200))
  expect offsets(log, List.filled(100, seen(0, ["rex"]))) == [(0, 200)]
}

test "only an open visit leaves the offset with no end, even at the widest margin" {
  left: Instant? = each(none, some(time.max_millis))
  log = DayLog { stays: [stay("rex", 0, left)], margin: 600_000 }
  span = fitting_offsets(PossibleTimes(log), [seen(time.min_millis, ["rex"])]).list[0]
  expect last_offset(span) == left.map(end => end + 599_999 - time.min_millis)
}

test "the margin that's needed goes up to the widest, and no further" {
  stays: List<Stay> = [stay("rex", 0, 1)]
  expect margin_needed(stays, [seen(0, ["rex"])]) == 0
  expect margin_needed(stays, [seen(0, ["rex"]), seen(1, ["rex"])]) == 1
  expect margin_needed(stays, [seen(0, ["rex"]), seen(1_200_000, ["rex"])]) == 600_000
  expect margin_needed(stays, [seen(0, ["rex"]), seen(1_200_001, ["rex"])]) is none
  expect margin_needed(stays, [seen(0, ["not logged"])]) is none
}

test "the margin that's needed agrees with trying each in turn" (
  small: SmallLog,
  named: SmallSightings,
) {
  sightings = samples.sightings_of(named)
  for log in samples.logs_of(small, 0) {
    // By 40, a stay that follows the day's margin covers all of this small world.
    least = List.filled_by(41, i => i).first_where(margin => {
      not model_offsets(DayLog { ..log, margin }, sightings).is_empty()
    })

    expect margin_needed(log.stays, sightings) == least
  }
}

type AnimalCount = Int where 1 <= it <= 20

// The quotas allow 2,000 visits, and 200 identifications of 20 animals each. Here nearly every
// visit of a named animal splits a span, in each identification.
test "a camera's offsets take under a second, however crowded the log" (
  logged: AnimalCount,
  named: AnimalCount,
) {
  set_time_limit(120s)
  log = List.filled_by(2_000, i => stay("{i % logged}", i * 1_000, (i + logged) * 1_000 - 1))
  animals = List.filled_by(min(named, logged), i => "{i}")
  sightings = List.filled_by(200, i => seen(i * 3, animals))
  span_count = tasks.isolated(
    limits: tasks.Limits { cpu: :total(1s) },
    () => fitting_offsets(PossibleTimes(exact(log)), sightings).list.size,
  )

  expect span_count >= 19_000
}
