import time
import ./samples { SmallLog, SmallMargin, SmallSighting, SmallSightings, seen, stay }
import ./yard { DayLog, Margin, Stay }

fn evidence(stays: [Stay], sightings: List<Sighting>, margin: Margin = 0) -> Evidence {
  Evidence(Frozen.of(Yard(DayLog { stays, margin })), sightings)
}

test "a picture is certain only once it's clear of the changeover" {
  log = [stay("rex", 0, 100), stay("bo", 100, 200)]

  // The offset is from -1010 to -991.
  known = evidence(log, [seen(1090, ["rex"]), seen(1110, ["bo"])])
  expect known.verdict(1090) == :certain(["rex"])
  expect known.verdict(1091) == :doubtful(:ambiguous)
  expect known.candidates(1091) == ["rex", "bo"]
  expect known.verdict(1109) == :doubtful(:ambiguous)
  expect known.verdict(1110) == :certain(["bo"])
  expect known.verdict(1191) == :doubtful(:ambiguous)
  expect known.candidates(1191) == ["bo"]
  expect known.verdict(1210) == :doubtful(:empty_yard)
}

test "a short visit between the earliest and the latest offset is noticed" {
  log = [stay("rex", 0, 100), stay("bo", 40, 41)]
  expect evidence(log, [seen(0, ["rex"])]).verdict(0) == :doubtful(:ambiguous)
}

test "an offset in the gap between two visits isn't held against a picture" {
  log = [stay("rex", 0, 10), stay("bo", 10, 50), stay("rex", 50, 60)]
  expect evidence(log, [seen(0, ["rex"])]).verdict(0) == :certain(["rex"])
}

test "nothing is assigned without evidence, or on evidence that can't be true" {
  log = [stay("rex", 0, 100)]
  expect evidence(log, []).verdict(50) == :doubtful(:no_evidence)
  expect evidence(log, []).candidates(50).is_empty()
  expect evidence([], [seen(0, ["rex"])]).verdict(0) == :doubtful(:contradiction)
  expect evidence(log, [seen(0, ["rex"]), seen(100, ["rex"])]).verdict(50)
    == :doubtful(:contradiction)
}

test "an open visit holds back only the pictures that may come after its start" {
  known =
    evidence([stay("rex", 0, 100), stay("bo", 100, none)], [seen(0, ["rex"]), seen(99, ["rex"])])
  expect known.verdict(99) == :certain(["rex"])
  expect known.verdict(100) == :doubtful(:open_visit)
}

test "a picture near a logged time is doubtful, even between two visits of one animal" {
  log = [stay("rex", 0, 100), stay("rex", 100, 200), stay("bo", 300, none)]

  // The offset is exactly 0.
  known = evidence(log, [seen(-10, ["rex"]), seen(209, ["rex"])], margin: 10)
  for taken in [10, 89, 110, 189] { expect known.verdict(taken) == :certain(["rex"]) }
  for taken in [-11, 210, 289] { expect known.verdict(taken) == :doubtful(:empty_yard) }
  for taken in [-10, 9, 90, 109, 190, 209, 290, 299] {
    expect known.verdict(taken) == :doubtful(:near_changeover)
  }

  expect known.verdict(300) == :doubtful(:open_visit)
}

test "a clock may be wrong by thousands of years" {
  (first, last) = (time.min_millis, time.max_millis)
  known = evidence([stay("rex", last - 1, last)], [seen(first, ["rex"])])
  expect known.verdict(first) == :certain(["rex"])
  expect known.verdict(last) == :doubtful(:empty_yard)
}

test "verdicts agree with trying every offset" (
  stays: SmallLog,
  margin: SmallMargin,
  first: SmallSighting,
  more: SmallSightings,
) {
  for log in samples.logs_of(stays, margin) { try_every_offset(log, first, more) }
}

fn try_every_offset(log: DayLog, first: SmallSighting, more: SmallSightings) {
  // Many sightings nearly always conflict, so each shorter list is tried too.
  for count in 0..=more.size {
    sightings = samples.sightings_of([first] + more[..count])
    offsets = samples.model_offsets(log, sightings)
    known = evidence(log.stays, sightings, log.margin)
    for taken in -5..20 {
      outcomes = offsets.map(offset => samples.model_animals_at(log, taken + offset))
      agree = outcomes.first() is some(one) and outcomes.all(it => it == one)
      is_near =
        offsets.any(offset => not samples.model_animals_near(log, taken + offset).is_empty())
      is_settled = agree and not outcomes[0].is_empty() and not is_near
      match known.verdict(taken) {
        :certain(animals) => expect is_settled and animals.sorted() == outcomes[0]
        :doubtful(doubt) =>
          expect not is_settled and (doubt is :near_changeover) == (agree and is_near)
      }

      candidates = offsets.flat_map(offset => samples.model_candidates_at(log, taken + offset))
      expect Set.of(known.candidates(taken)) == Set.of(candidates)
    }
  }
}
