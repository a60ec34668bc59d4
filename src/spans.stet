// The ways in which stretches of time can overlap. Plays, runs and leads all use these.

// From `start` up to `end`. Spans that are compared have to be both in samples or both in frames.
pub data Span { start: Int, end: Int }

pub fn Span.size(self) -> Int { @end - @start }
pub fn Span.middle(self) -> Int { (@start + @end) / 2 }

// How much time both have. It's negative if there's a gap between them.
pub fn Span.overlap(self, other: Span) -> Int { min(@end, other.end) - max(@start, other.start) }

// Says whether each starts before the other ends.
pub fn Span.meets(self, other: Span) -> Bool { @start < other.end and other.start < @end }

pub fn Span.has_middle_of(self, other: Span) -> Bool { @start <= other.middle() < @end }

pub fn Span.is_mostly_in(self, other: Span) -> Bool { 2 * @overlap(other) > @size() }

// Says whether most of the shorter is in the longer.
pub fn mostly_coincide(a: Span, b: Span) -> Bool { a.is_mostly_in(b) or b.is_mostly_in(a) }

// Many spans in order of their starts, among which it's quick to look up those near another.
pub type Timeline { starts: List<Int>, longest: Int }

pub fn Timeline.new(all: [Span]) -> Timeline {
  proved require all.is_sorted_by(span => span.start)

  Timeline { starts: all.map(span => span.start), longest: all.map(Span.size).max() else 0 }
}

// Returns the positions, from one up to another, of the spans that may meet this one or end at its
// start.
pub fn Timeline.near(self, span: Span) -> (Size, Size) {
  from = @starts.partition_point(start => start + @longest < span.start)
  (from, @starts.partition_point(start => start < span.end))
}
