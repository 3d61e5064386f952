// The handlers' log for one day, which says who was in the yard when.
import time
import ./spans { Span, Spans }

// A reading of the handlers' clock or of a camera's, in milliseconds since 1970.
pub type Instant = Int where time.min_millis <= it <= time.max_millis

pub const max_margin = 600_000

// How far a logged time may be from the truth, either way, in milliseconds.
pub type Margin = Int where 0 <= it <= max_margin

// Far later than any Instant.
const end_of_time = 1 << 60

// An animal is in the yard from `entered` up to `left`, and not at `left` itself. A stay without
// `left` is open: the log doesn't say when it ended. One without `margin` follows its day's.
pub data Stay { animal: Text, entered: Instant, left: Instant?, margin: Margin? = none }
  where entered < (left else end_of_time)

// When the animal was in the yard, by the times as written.
fn Stay.span(self) -> Span { Span { from: @entered, until: @left else end_of_time } }

// When the animal may have been in the yard.
fn Stay.possible_span(self, day_margin: Margin) -> Span {
  claim every at: Int {
    (result.from <= at < result.until) == @may_include(day_margin, at)
  }

  margin = @margin else day_margin
  Span { from: @entered - margin, until: @left.map(left => left + margin) else end_of_time }
}

// An animal can't enter the yard while it's already there.
pub fn Stay.clashes_with(self, other: Stay) -> Bool {
  @animal == other.animal and @entered < other.span().until and other.entered < @span().until
}

pub spec fn Stay.includes(self, at: Int) -> Bool { @entered <= at < (@left else end_of_time) }

// Whether the moment is so close to a logged time that it could really be on either side of it.
pub spec fn Stay.is_near(self, day_margin: Int, at: Int) -> Bool {
  margin: Int = @margin else day_margin
  @entered - margin <= at < @entered + margin
    or (@left is some(left) and left - margin <= at < left + margin)
}

pub spec fn Stay.may_include(self, day_margin: Int, at: Int) -> Bool {
  @includes(at) or @is_near(day_margin, at)
}

pub data DayLog { stays: List<Stay>, margin: Margin }

// By the times as written.
pub spec fn is_in_yard(stays: [Stay], animal: Str, at: Int) -> Bool {
  any stay in stays { stay.animal == animal and stay.includes(at) }
}

pub spec fn may_be_in_yard(stays: [Stay], day_margin: Int, animal: Str, at: Int) -> Bool {
  any stay in stays { stay.animal == animal and stay.may_include(day_margin, at) }
}

pub spec fn is_near_changeover(stays: [Stay], day_margin: Int, at: Int) -> Bool {
  any stay in stays { stay.is_near(day_margin, at) }
}

// Whether a stay that's still open had begun by then.
pub spec fn is_unfinished(stays: [Stay], at: Int) -> Bool {
  any stay in stays { stay.left is none and stay.entered <= at < end_of_time }
}

pub spec fn is_listed(times: Map<Text, Spans>, animal: Str, at: Int) -> Bool {
  times.get(animal) is some(stays) and stays.has(at)
}

// When each animal may have been in the yard. That's all it takes to find the offsets that fit, so
// trying another margin doesn't need a whole Yard.
pub type PossibleTimes {
  pub readonly log: ProofOnly<DayLog>,
  pub readonly by_animal: Map<Text, Spans>,
}
  claim every animal: Text, at: Int {
    is_listed(@by_animal, animal, at) == may_be_in_yard(@log.stays, @log.margin, animal, at)
  }

pub fn PossibleTimes.new(log: DayLog) -> PossibleTimes {
  claim identical(result.log, log)

  var by_animal = Map<Text, Spans>()
  for done, stay in log.stays {
    invariant every animal: Text, at: Int {
      is_listed(by_animal, animal, at) == may_be_in_yard(log.stays[..done], log.margin, animal, at)
    }

    by_animal.get_or_insert(stay.animal, Spans()).add(stay.possible_span(log.margin))
  }

  PossibleTimes { log: proof_only(log), by_animal }
}

pub fn PossibleTimes.times_of(self, animal: Str) -> Spans {
  claim every at: Int {
    result.has(at) == may_be_in_yard(@log.stays, @log.margin, animal, at)
  }

  @by_animal.get(animal) else Spans()
}

// The log, arranged for asking about many pictures.
pub type Yard {
  pub readonly log: DayLog,
  pub readonly times: Map<Text, Spans>,  // by animal, as written
  pub readonly possible: PossibleTimes,
  pub readonly open_times: Spans,
  pub readonly near_times: Spans,
}
  claim every animal: Text, at: Int {
    is_listed(@times, animal, at) == is_in_yard(@log.stays, animal, at)
  }
  claim identical(@possible.log, @log)
  claim every at: Int { @open_times.has(at) == is_unfinished(@log.stays, at) }
  claim every at: Int {
    @near_times.has(at) == is_near_changeover(@log.stays, @log.margin, at)
  }

pub fn Yard.new(log: DayLog) -> Yard {
  claim result.log == log

  var times = Map<Text, Spans>(), open_times = Spans()
  for done, stay in log.stays {
    invariant every animal: Text, at: Int {
      is_listed(times, animal, at) == is_in_yard(log.stays[..done], animal, at)
    }

    invariant every at: Int { open_times.has(at) == is_unfinished(log.stays[..done], at) }

    times.get_or_insert(stay.animal, Spans()).add(stay.span())
    if stay.left is none { open_times.add(stay.span()) }
  }

  Yard { log, times, possible: PossibleTimes(log), open_times, near_times: log.near_times() }
}

fn DayLog.near_times(self) -> Spans {
  claim every at: Int { result.has(at) == is_near_changeover(@stays, @margin, at) }

  var times = Spans()
  for stay in @stays {
    margin = stay.margin else @margin
    if margin == 0 { continue }
    times.add(Span { from: stay.entered - margin, until: stay.entered + margin })
    if stay.left is some(left) {
      times.add(Span { from: left - margin, until: left + margin })
    }
  }

  times
}
