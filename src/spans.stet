// Sets of whole numbers, kept as lists of spans. They hold both times and clock offsets.

// The numbers from `from` up to `until`, which is left out.
pub data Span { from: Int, until: Int } where from < until

spec fn covers(spans: [Span], at: Int) -> Bool {
  any span in spans { span.from <= at < span.until }
}

// Each span ends before the next begins. That allows a binary search, and keeps an intersection
// from having more spans than its two sides together.
spec fn are_apart(spans: [Span]) -> Bool {
  every j in 0..spans.size {
    every i in 0..j { spans[i].until < spans[j].from }
  }
}

pub type Spans { pub readonly list: List<Span> = [] }
  claim are_apart(@list)

pub spec fn Spans.has(self, at: Int) -> Bool { covers(@list, at) }

pub fn Spans.new() -> Spans {
  claim every at: Int { not result.has(at) }

  Spans {}
}

pub fn Spans.of(span: Span) -> Spans {
  claim every at: Int { result.has(at) == (span.from <= at < span.until) }

  Spans { list: [span] }
}

// Returns the least number, or none if the set is empty.
pub fn Spans.first(self) -> Int? {
  claim if result is some(least) {
    @has(least) and every at: Int {
      if @has(at) { least <= at }
    }
  }

  claim if result is none {
    every at: Int { not @has(at) }
  }

  @list.first()?.from
}

pub fn Spans.add(edit self, added: Span) {
  claim every at: Int {
    @has(at) == ((old self).has(at) or added.from <= at < added.until)
  }

  // The spans from `start` up to `end` overlap or touch the new one, so they merge with it.
  start = @list.partition_point(span => span.until < added.from)
  end = @list.partition_point(span => span.from <= added.until)
  merged = if start < end {
    Span { from: min(added.from, @list[start].from), until: max(added.until, @list[end - 1].until) }
  } else {
    added
  }

  @list = @list[..start] + [merged] + @list[end..]
}

pub fn Spans.shifted(self, amount: Int) -> Spans {
  claim every at: Int { result.has(at) == @has(at - amount) }

  Spans { list: @list.map(span => Span { from: span.from + amount, until: span.until + amount }) }
}

pub fn Spans.intersection(self, other: Spans) -> Spans {
  claim every at: Int { result.has(at) == (@has(at) and other.has(at)) }

  var common = List<Span>(), i = 0, j = 0
  while i < @list.size and j < other.list.size {
    invariant if i < @list.size and j < other.list.size {
      every span in common { span.until < max(@list[i].from, other.list[j].from) }
    }

    invariant every at: Int {
      (@has(at) and other.has(at))
        == (covers(common, at) or (covers(@list[i..], at) and covers(other.list[j..], at)))
    }

    (a, b) = (@list[i], other.list[j])
    (from, until) = (max(a.from, b.from), min(a.until, b.until))
    if from < until { common.push(Span { from, until }) }
    if a.until <= b.until { i += 1 } else { j += 1 }
  }

  Spans { list: common }
}

// Returns the part of the first span that reaches `start` or beyond.
fn Spans.span_from(self, start: Int) -> Span? {
  claim if result is some(span) {
    start <= span.from and @has(span.from) and every at: Int {
      if start <= at < span.until { @has(at) == (span.from <= at) }
    }
  }

  claim if result is none {
    every at: Int {
      if start <= at { not @has(at) }
    }
  }

  span = try @list.get(@list.partition_point(each => each.until <= start))
  Span { from: max(span.from, start), until: span.until }
}

// Returns a number of this set that's in `other` once `shift` is added to it. Its time depends
// mostly on the size of `other`, so this set can be large.
pub fn Spans.find_common(self, other: Spans, shift: Int = 0) -> Int? {
  claim if result is some(at) { @has(at) and other.has(shift + at) }
  claim if result is none {
    every at: Int { not (@has(at) and other.has(shift + at)) }
  }

  for span in other.list {
    if @span_from(span.from - shift) is some(next) and shift + next.from < span.until {
      return next.from
    }
  }

  none
}

// The same, for a number that then isn't in `other`.
pub fn Spans.find_outside(self, other: Spans, shift: Int = 0) -> Int? {
  claim if result is some(at) { @has(at) and not other.has(shift + at) }
  claim if result is none {
    every at: Int {
      if @has(at) { other.has(shift + at) }
    }
  }

  var next = try @first()
  loop {
    invariant every at: Int {
      if at < next and @has(at) { other.has(shift + at) }
    }

    cover = other.span_from(shift + next) else return next
    if cover.from > shift + next { return next }
    next = (try @span_from(cover.until - shift)).from
  }
}

// Whether `find_common` would find a number. Its time depends on the smaller of the two sets.
pub fn Spans.meets(self, other: Spans, shift: Int) -> Bool {
  claim result == any at: Int { @has(at) and other.has(shift + at) }

  if other.list.size <= @list.size { return @find_common(other, shift) is not none }
  other.find_common(self, -shift) is not none
}
