// Sets of frames, kept and written as ranges, as in "1001-1004,1010". Nothing here visits the
// frames one by one, so a mistyped range of a billion frames costs no more than a short one.

// Eighteen digits, so that the arithmetic on frame numbers fits in an Int.
pub const max_frame = 999_999_999_999_999_999

pub type Frame = Int where 0 <= it <= max_frame

pub data Range { first: Frame, last: Frame } where first <= last

pub fn Range.has(self, frame: Frame) -> Bool { @first <= frame <= @last }

pub type FrameSet { pub readonly ranges: List<Range> = [] }
  // The ranges are in order with a gap between any two, so no shorter list has the same frames.
  claim every i in 0..@ranges.size {
    every j in i + 1..@ranges.size { @ranges[i].last + 1 < @ranges[j].first }
  }

pub FrameSet is Equal

pub fn FrameSet.new() -> FrameSet { FrameSet {} }

// The ranges may overlap and come in any order.
pub fn FrameSet.of(ranges: [Range]) -> FrameSet {
  claim every frame: Int {
    result.includes(frame) == any range in ranges { range.first <= frame <= range.last }
  }

  var frames = FrameSet.new()
  for range in ranges.sorted_by(range => range.first) { frames.add(range) }
  frames
}

pub fn FrameSet.union(sets: [FrameSet]) -> FrameSet {
  claim every frame: Int {
    result.includes(frame) == any set in sets { set.includes(frame) }
  }

  FrameSet.of(sets.flat_map(set => set.ranges))
}

pub fn FrameSet.without(self, removed: FrameSet) -> FrameSet {
  claim every frame: Int {
    result.includes(frame) == (@includes(frame) and not removed.includes(frame))
  }

  FrameSet.union([@complement(), removed]).complement()
}

fn FrameSet.complement(self) -> FrameSet {
  claim every frame: Frame { result.includes(frame) == not @includes(frame) }

  var gaps = FrameSet.new(), first = 0
  for range in @ranges {
    if first < range.first { gaps.add(Range { first, last: range.first - 1 }) }
    first = range.last + 1
  }

  if first <= max_frame { gaps.add(Range { first, last: max_frame }) }
  gaps
}

pub spec fn FrameSet.includes(self, frame: Int) -> Bool {
  any range in @ranges { range.first <= frame <= range.last }
}

pub fn FrameSet.has(self, frame: Int) -> Bool {
  claim result == @includes(frame)

  var low = 0, high = @ranges.size
  while low < high {
    invariant 0 <= low <= high <= @ranges.size

    middle = low + (high - low) / 2
    if @ranges[middle].last < frame {
      low = middle + 1
    } else if frame < @ranges[middle].first {
      high = middle
    } else {
      return true
    }
  }

  false
}

pub fn Range.overlaps(self, other: Range) -> Bool { @first <= other.last and other.first <= @last }

pub fn Range.cut_to(self, limits: Range) -> Range {
  require @overlaps(limits)

  Range { first: max(@first, limits.first), last: min(@last, limits.last) }
}

pub spec fn FrameSet.has_any_of(self, range: Range) -> Bool {
  any frame: Frame { range.has(frame) and @includes(frame) }
}

// Returns the set's ranges that have a frame of this one.
pub fn FrameSet.overlapping(self, wanted: Range) -> [Range] {
  claim result.is_empty() == not @has_any_of(wanted)
  claim every range in result { @ranges.has(range) and range.overlaps(wanted) }
  claim every range in @ranges {
    if range.overlaps(wanted) { result.has(range) }
  }

  start = @ranges.partition_point(range => range.last < wanted.first)
  end = @ranges.partition_point(range => range.first <= wanted.last)
  @ranges[start..end]
}

pub fn FrameSet.is_empty(self) -> Bool {
  claim result == not any frame: Frame { @includes(frame) }

  @ranges.is_empty()
}

// Adds a range that starts no earlier than those that were added before it.
pub fn FrameSet.add(edit self, added: Range) {
  require if @ranges.last() is some(latest) { latest.first <= added.first }
  claim every frame: Int {
    @includes(frame) == ((old self).includes(frame) or added.first <= frame <= added.last)
  }

  if @ranges.last() is some(latest) and added.first <= latest.last + 1 {
    @ranges[@ranges.size - 1] = Range { first: latest.first, last: max(latest.last, added.last) }
  } else {
    @ranges.push(added)
  }
}

pub FrameSet is Shown, FromText {
  misfit = "must be a list of frames, such as 1001-1004,1010"

  fn read(text: Str) -> FrameSet? {
    if text == "none" { FrameSet.new() } else { parse(text) }
  }

  fn text(self) -> Text {
    if @is_empty() { return "none" }
    @ranges
      .map(range => {
        if range.first == range.last { "{range.first}" } else { "{range.first}-{range.last}" }
      })
      .join(",")
  }
}

// Reads one or more ranges, with commas between them.
pub fn parse(text: Str) -> FrameSet? {
  var ranges = List<Range>()
  for part in text.split(',') { ranges.push(try parse_range(part.trim())) }
  FrameSet.of(ranges)
}

fn parse_range(text: Str) -> Range? {
  (from, to) = text.cut('-')
  first = try parse_frame(from)
  last = try parse_frame(to else from)
  if first > last { return none }
  Range { first, last }
}

pub fn parse_frame(digits: Str) -> Frame? { Frame.of(try digits.parse_digits(10)) }
