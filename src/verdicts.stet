// Decides whether the evidence is enough to assign a picture, and to whom.
import json { Json }
import ./calibration { Sighting, fits_all }
import ./spans { Spans }
import ./yard {
  Instant, Yard, is_in_yard, is_listed, is_near_changeover, is_unfinished, may_be_in_yard,
}

// Why a picture is left for review.
pub type Doubt =
  | no_evidence      // None of its camera's pictures has been identified.
  | contradiction    // No offset fits its camera's identifications.
  | open_visit       // It may be from after an animal entered whose leaving isn't logged.
  | ambiguous        // Two offsets that fit give different animals.
  | empty_yard       // Every offset that fits gives nobody, so the log may have a gap.
  | near_changeover  // They all give the same, but one puts it within a logged time's margin.

pub Doubt is Json

pub type Verdict = certain(List<Text>) | doubtful(Doubt)

// All that's known about one camera on one day.
pub type Evidence {
  pub readonly yard: Frozen<Yard>,
  pub readonly sightings: List<Sighting>,
  pub readonly offsets: Spans,
}
  claim if not @sightings.is_empty() {
    every offset: Int {
      @offsets.has(offset) == fits_all(@yard.log, @sightings, offset)
    }
  }

pub fn Evidence.new(take yard: Frozen<Yard>, take sightings: List<Sighting>) -> Evidence {
  claim result.yard.log == (old yard).log and result.sightings == old sightings

  offsets = calibration.fitting_offsets(yard.possible, sightings)
  Evidence { yard, sightings, offsets }
}

spec fn Evidence.allows(self, offset: Int) -> Bool { fits_all(@yard.log, @sightings, offset) }

spec fn Evidence.may_be_near(self, taken: Int) -> Bool {
  any offset: Int {
    @allows(offset) and is_near_changeover(@yard.log.stays, @yard.log.margin, taken + offset)
  }
}

pub fn Evidence.verdict(self, taken: Instant) -> Verdict {
  // Some offset fits, and each that does gives exactly these animals.
  claim if result is :certain(animals) {
    not animals.is_empty()
      and not @sightings.is_empty()
      and any offset: Int { @allows(offset) }
      and every offset: Int, animal: Text {
        if @allows(offset) {
          animals.has(animal) == is_in_yard(@yard.log.stays, animal, taken + offset)
        }
      }
  }

  // A handler who forgets to log an exit doesn't put that animal in all the later pictures.
  claim if result is :certain(_) {
    every offset: Int {
      if @allows(offset) { not is_unfinished(@yard.log.stays, taken + offset) }
    }
  }

  // Nor does one who logs a changeover late send a picture to the animal before.
  claim if result is :certain(_) | :doubtful(:empty_yard) { not @may_be_near(taken) }

  // No picture is sent for review without cause.
  claim if result is :doubtful(doubt) { @has_cause(doubt, taken) }

  // If several have cause, it gets the first of them.
  claim if result is :doubtful(doubt) {
    if @has_cause(:no_evidence, taken) {
      doubt is :no_evidence
    } else if @has_cause(:contradiction, taken) {
      doubt is :contradiction
    } else if @has_cause(:open_visit, taken) {
      doubt is :open_visit
    } else if @has_cause(:ambiguous, taken) {
      doubt is :ambiguous
    }
  }

  if @sightings.is_empty() { return :doubtful(:no_evidence) }
  if @offsets.first() is none { return :doubtful(:contradiction) }
  if @offsets.find_common(@yard.open_times, taken) is not none { return :doubtful(:open_visit) }

  var present = List<Text>()
  for animal, stays in @yard.times {
    invariant every done: Text, offset: Int {
      if @offsets.has(offset) {
        present.has(done) == (not _rest.has(done) and is_listed(@yard.times, done, taken + offset))
      }
    }

    if @offsets.find_common(stays, taken) is none { continue }
    if @offsets.find_outside(stays, taken) is not none { return :doubtful(:ambiguous) }
    present.push(animal)
  }

  if @offsets.meets(@yard.near_times, taken) { return :doubtful(:near_changeover) }
  if present.is_empty() { :doubtful(:empty_yard) } else { :certain(present) }
}

spec fn Evidence.has_cause(self, doubt: Doubt, taken: Int) -> Bool {
  log = @yard.log.stays
  match doubt {
    :no_evidence => @sightings.is_empty()
    :contradiction => every offset: Int { not @allows(offset) }
    :open_visit => any offset: Int { @allows(offset) and is_unfinished(log, taken + offset) }
    :ambiguous => any one: Int, other: Int, animal: Text {
      @allows(one)
        and @allows(other)
        and is_in_yard(log, animal, taken + one)
        and not is_in_yard(log, animal, taken + other)
    }
    :empty_yard => every offset: Int, animal: Text {
      if @allows(offset) { not is_in_yard(log, animal, taken + offset) }
    }
    :near_changeover => @may_be_near(taken)
  }
}

// The animals that may have been in the yard under some offset that fits, as a reviewer's hint.
pub fn Evidence.candidates(self, taken: Instant) -> List<Text> {
  claim every animal: Text {
    result.has(animal)
      == (not @sightings.is_empty() and any offset: Int {
        @allows(offset)
          and may_be_in_yard(@yard.log.stays, @yard.log.margin, animal, taken + offset)
      })
  }

  if @sightings.is_empty() { return [] }
  @yard.possible.by_animal.filter_map((animal, stays) => {
    _ = try @offsets.find_common(stays, taken)
    copy animal
  })
}
