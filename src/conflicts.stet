// Explains a contradiction, by finding a few identifications that can't all be right.
import ./calibration { Sighting, fits, fits_all, fitting_offsets, is_offset }
import ./spans { Spans }
import ./yard { DayLog, Yard }

pub spec fn conflict(log: DayLog, sightings: [Sighting]) -> Bool {
  every offset: Int { not fits_all(log, sightings, offset) }
}

spec fn is_impossible(log: DayLog, sighting: Sighting) -> Bool {
  every offset: Int { not fits(log, sighting, offset) }
}

spec fn pair_conflicts(log: DayLog, one: Sighting, other: Sighting) -> Bool {
  every offset: Int { not (fits(log, one, offset) and fits(log, other, offset)) }
}

// No picture is blamed for nothing: without any one of them, the others agree.
spec fn needs_each(log: DayLog, group: [Sighting]) -> Bool {
  every i in 0..group.size { not conflict(log, group.without(i)) }
}

// Whether `found` is what a person should be shown of the contradiction among `sightings`.
pub spec fn explains(log: DayLog, sightings: [Sighting], found: [Sighting]) -> Bool {
  conflict(log, found)
    and needs_each(log, found)
    and every sighting in found { sightings.has(sighting) }
    and every one in sightings {
      if is_impossible(log, one) { found.size == 1 }
    }
    and every one in sightings {
      every other in sightings {
        if pair_conflicts(log, one, other) { found.size <= 2 }
      }
    }
}

// Returns none if some offset fits. Otherwise it returns one sighting that's impossible by itself,
// or else a pair, or else a group that needs all of its members to conflict.
pub fn find(yard: Yard, sightings: [Sighting]) -> List<Sighting>? {
  claim (result is not none) == conflict(yard.log, sightings)
  claim if result is some(found) { explains(yard.log, sightings, found) }

  if fitting_offsets(yard.possible, sightings).first() is not none { return none }
  find_one_or_two(yard, sightings) else find_group(yard, sightings)
}

spec fn are_offsets_of(allowed: [Spans], log: DayLog, sightings: [Sighting]) -> Bool {
  allowed.size == sightings.size and every i in 0..allowed.size {
    every offset: Int { allowed[i].has(offset) == fits(log, sightings[i], offset) }
  }
}

fn offsets_of_each(yard: Yard, sightings: [Sighting]) -> List<Spans> {
  claim are_offsets_of(result, yard.log, sightings)

  sightings.map(sighting => fitting_offsets(yard.possible, [sighting]))
}

fn find_one_or_two(yard: Yard, sightings: [Sighting]) -> List<Sighting>? {
  claim if result is some(found) {
    found.size <= 2
      and conflict(yard.log, found)
      and needs_each(yard.log, found)
      and every sighting in found { sightings.has(sighting) }
  }

  claim every one in sightings {
    if is_impossible(yard.log, one) { result?.size == 1 }
  }

  claim if result is none {
    every j in 0..sightings.size {
      every i in 0..=j { not pair_conflicts(yard.log, sightings[i], sightings[j]) }
    }
  }

  allowed = offsets_of_each(yard, sightings)
  if allowed.find_where(offsets => offsets.first() is none) is some(i) { return [sightings[i]] }

  for j in 0..allowed.size {
    for i in 0..j {
      invariant every k in 0..i { not pair_conflicts(yard.log, sightings[k], sightings[j]) }

      if allowed[i].find_common(allowed[j]) is none { return [sightings[i], sightings[j]] }
    }
  }

  none
}

// Drops each sighting in turn, if those kept so far and those still to come conflict without it.
fn find_group(yard: Yard, sightings: [Sighting]) -> List<Sighting> {
  proved require conflict(yard.log, sightings)
  claim conflict(yard.log, result) and every sighting in result { sightings.has(sighting) }
  claim needs_each(yard.log, result)

  allowed = offsets_of_each(yard, sightings)

  // `later[i]` is the offsets that fit every sighting after the one at i.
  var later = List.filled(allowed.size, calibration.every_offset())
  for i in reverse 1..allowed.size {
    invariant later.size == allowed.size
    invariant every k in 0..later.size {
      every offset: Int {
        later[k].has(offset)
          == (is_offset(offset) and (k < i - 1 or fits_all(yard.log, sightings[k + 1..], offset)))
      }
    }

    later[i - 1] = later[i].intersection(allowed[i])
  }

  var group = List<Sighting>(), fitting = calibration.every_offset()
  spec var excuses = List<Int>()
  for i, sighting in sightings {
    invariant every kept in group { sightings.has(kept) }
    invariant every offset: Int {
      fitting.has(offset) == (is_offset(offset) and fits_all(yard.log, group, offset))
    }

    invariant every offset: Int {
      not (fitting.has(offset) and fits_all(yard.log, sightings[i..], offset))
    }

    // Each picture that's kept has an offset that fits the others, and all that are still to come.
    invariant excuses.size == group.size
    invariant every k in 0..group.size {
      is_offset(excuses[k])
        and fits_all(yard.log, sightings[i..], excuses[k])
        and every other in 0..group.size { other == k or fits(yard.log, group[other], excuses[k]) }
    }

    if fitting.find_common(later[i]) is some(_offset) {
      spec excuses = excuses + [_offset]
      group.push(sighting)
      fitting = fitting.intersection(allowed[i])
    }
  }

  prove not fitting.has(0)
  prove every k in 0..group.size { fits_all(yard.log, group.without(k), excuses[k]) }
  group
}
