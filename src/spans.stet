// Sets of whole numbers, kept as lists of spans. They hold both times and clock offsets.

// The numbers from `from` up to `until`, which is left out.
pub data Span { from: Int, until: Int } where from < until

pub spec fn covers(spans: [Span], at: Int) -> Bool {
  any span in spans { span.from <= at < span.until }
}

pub fn shifted(spans: [Span], amount: Int) -> List<Span> {
  claim every at: Int { covers(result, at) == covers(spans, at - amount) }
  claim result.size == spans.size

  spans.map(span => Span { from: span.from + amount, until: span.until + amount })
}

fn Span.meets(self, other: Span) -> Bool { @from < other.until and other.from < @until }

pub fn intersection(left: [Span], right: [Span]) -> List<Span> {
  claim every at: Int {
    covers(result, at) == (covers(left, at) and covers(right, at))
  }

  var common = List<Span>()
  for i, a in left {
    invariant every at: Int {
      covers(common, at) == (covers(left[..i], at) and covers(right, at))
    }

    for j, b in right {
      invariant every at: Int {
        covers(common, at)
          == ((covers(left[..i], at) and covers(right, at))
            or (a.from <= at < a.until and covers(right[..j], at)))
      }

      if a.meets(b) {
        common.push(Span { from: max(a.from, b.from), until: min(a.until, b.until) })
      }
    }
  }

  common
}

// Returns a number that both sets have.
pub fn find_common(left: [Span], right: [Span]) -> Int? {
  claim if result is some(at) { covers(left, at) and covers(right, at) }
  claim if result is none {
    every at: Int { not (covers(left, at) and covers(right, at)) }
  }

  for a in left {
    for b in right {
      if a.meets(b) { return max(a.from, b.from) }
    }
  }

  none
}

// Returns a number that `inner` has and `outer` lacks.
pub fn find_outside(inner: [Span], outer: [Span]) -> Int? {
  claim if result is some(at) { covers(inner, at) and not covers(outer, at) }
  claim if result is none {
    every at: Int {
      if covers(inner, at) { covers(outer, at) }
    }
  }

  for i, span in inner {
    invariant every at: Int {
      if covers(inner[..i], at) { covers(outer, at) }
    }

    // It may take several spans that touch to cover this one.
    var reached = span.from
    while reached < span.until {
      invariant span.from <= reached
      invariant every at: Int {
        if span.from <= at < reached { covers(outer, at) }
      }

      next = outer.first_where(each => each.from <= reached < each.until) else return reached
      reached = next.until
    }
  }

  none
}
