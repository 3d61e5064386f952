// The handlers' log for one day, which says who was in the yard when.
import time
import ./spans { Span, Spans }

// A reading of the handlers' clock or of a camera's, in milliseconds since 1970.
pub type Instant = Int where time.min_millis <= it <= time.max_millis

pub const max_margin = 600_000

// How far a logged time may be from the truth, either way, in milliseconds.
pub type Margin = Int where 0 <= it <= max_margin

// Far later than any Instant.
const end_of_time = 1 << 60

// An animal is in the yard from `entered` up to `left`, and not at `left` itself. A stay without
// `left` is open: the log doesn't say when it ended. One without `margin` follows its day's.
pub data Stay { animal: Text, entered: Instant, left: Instant?, margin: Margin? = none }
  where entered < (left else end_of_time)

// When the animal may have been in the yard.
fn Stay.span(self) -> Span { Span { from: @entered, until: @left else end_of_time } }

// An animal can't enter the yard while it's already there.
pub fn Stay.clashes_with(self, other: Stay) -> Bool {
  @animal == other.animal and @entered < other.span().until and other.entered < @span().until
}

pub spec fn Stay.includes(self, at: Int) -> Bool { @entered <= at < (@left else end_of_time) }

pub spec fn is_in_yard(log: [Stay], animal: Str, at: Int) -> Bool {
  any stay in log { stay.animal == animal and stay.includes(at) }
}

// Whether a stay that's still open had begun by then.
pub spec fn is_unfinished(log: [Stay], at: Int) -> Bool {
  any stay in log { stay.left is none and stay.entered <= at < end_of_time }
}

pub spec fn is_listed(times: Map<Text, Spans>, animal: Str, at: Int) -> Bool {
  times.get(animal) is some(stays) and stays.has(at)
}

// The log, arranged for asking about many pictures.
pub type Yard {
  pub readonly log: List<Stay>,
  pub readonly times: Map<Text, Spans>,  // by animal
  pub readonly open_times: Spans,
}
  claim every animal: Text, at: Int {
    is_listed(@times, animal, at) == is_in_yard(@log, animal, at)
  }
  claim every at: Int { @open_times.has(at) == is_unfinished(@log, at) }

pub fn Yard.new(log: [Stay]) -> Yard {
  claim result.log == log

  var times = Map<Text, Spans>(), open_times = Spans()
  for done, stay in log {
    invariant every animal: Text, at: Int {
      is_listed(times, animal, at) == is_in_yard(log[..done], animal, at)
    }

    invariant every at: Int { open_times.has(at) == is_unfinished(log[..done], at) }

    times.get_or_insert(stay.animal, Spans()).add(stay.span())
    if stay.left is none { open_times.add(stay.span()) }
  }

  Yard { log: copy log, times, open_times }
}

pub fn Yard.times_of(self, animal: Str) -> Spans {
  claim every at: Int { result.has(at) == is_in_yard(@log, animal, at) }

  @times.get(animal) else Spans()
}
