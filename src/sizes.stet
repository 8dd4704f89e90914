// The rules for when a frame is suspiciously smaller than the others.
import ./ranges { Frame, FrameSet }

pub type Percent = Int where 0 <= it <= 100

// A frame in a dip is under this share of a frame on each side, unless the rule's share is lower.
const max_dip_percent = 10

pub data SizeRule {
  reach: u16 = 10,  // A frame's neighbors are this many on each side of it.
  percent: Percent = 50,  // It's small beside a neighbor if it's under this share of it.
  exempt: FrameSet = FrameSet.new(),  // These are meant to be small, as a slate or a fade is.
}

// Whether the frame is too small, going only by the frames in `sizes`.
pub spec fn SizeRule.condemns(self, sizes: Map<Int, Size>, frame: Int, size: Int) -> Bool {
  not @exempt.includes(frame)
    and (@is_outvoted(sizes, frame, size) or @is_in_dip(sizes, frame, size))
}

// Whether the frame is small beside more than half of its neighbors. Going by the majority means
// that one huge frame doesn't condemn those around it, and nor does a cut to a simpler picture.
pub spec fn SizeRule.is_outvoted(self, sizes: Map<Int, Size>, frame: Int, size: Int) -> Bool {
  near = range_list(frame - @reach, frame + @reach + 1)
  neighbors = near.count(other => other != frame and sizes.has(other))
  larger = near.count(other => other != frame and @is_dwarfed(size, sizes.get(other)))
  2 * larger > neighbors
}

pub spec fn SizeRule.is_dwarfed(self, size: Int, neighbor: Size?) -> Bool {
  neighbor is some(other) and size * 100 < other * @percent
}

// Whether there's a far larger frame on each side, at any distance. This finds a stretch of bad
// frames, whose neighbors are as small as they are.
pub spec fn SizeRule.is_in_dip(self, sizes: Map<Int, Size>, frame: Int, size: Int) -> Bool {
  @has_far_larger(:before, sizes, frame, size) and @has_far_larger(:after, sizes, frame, size)
}

spec fn SizeRule.has_far_larger(
  self,
  side: Side,
  sizes: Map<Int, Size>,
  frame: Int,
  size: Int,
) -> Bool {
  any other, other_size in sizes {
    lies(other, side, frame) and size * 10 < other_size and @is_dwarfed(size, other_size)
  }
}

type Side = before | after

spec fn lies(other: Int, side: Side, frame: Int) -> Bool {
  if side is :before { other < frame } else { other > frame }
}

// Returns the frames that are too small.
pub fn SizeRule.undersized(self, sizes: Map<Int, Size>) -> Set<Int> {
  proved require every frame, _ in sizes { 0 <= frame <= ranges.max_frame }
  claim every frame, size in sizes { result.has(frame) == @condemns(sizes, frame, size) }

  // A frame that's as large as all those around it is never sent back for its size.
  claim every frame, size in sizes {
    if every _, other in sizes { other <= size } { not result.has(frame) }
  }

  dips = @dips(sizes)
  var found = Set<Int>()
  for frame, size in sizes {
    invariant every done, its_size in sizes {
      found.has(done) == (not _rest.has(done) and @condemns(sizes, done, its_size))
    }

    if @exempt.has(frame) { continue }
    if dips.has(frame) or @loses_vote(sizes, frame, size) { found.add(frame) }
  }

  found
}

fn SizeRule.loses_vote(self, sizes: Map<Int, Size>, frame: Frame, size: Size) -> Bool {
  claim result == @is_outvoted(sizes, frame, size)

  var neighbors = 0, larger = 0
  for other in frame - @reach..frame + @reach + 1 {
    invariant neighbors == range_list(frame - @reach, other).count(n => n != frame and sizes.has(n))
    invariant larger == range_list(frame - @reach, other)
      .count(n => n != frame and @is_dwarfed(size, sizes.get(n)))

    if other == frame { continue }
    other_size = sizes.get(other) else continue
    neighbors += 1
    if size * 100 < other_size * @percent { larger += 1 }
  }

  2 * larger > neighbors
}

// Only the largest frame on each side matters, so this takes one pass from each end.
fn SizeRule.dips(self, sizes: Map<Int, Size>) -> Set<Int> {
  claim every frame, size in sizes { result.has(frame) == @is_in_dip(sizes, frame, size) }

  frames = sizes.keys().sorted()
  @far_below_one_on(:before, sizes, frames)
    .intersection(@far_below_one_on(:after, sizes, frames.reversed()))
}

// Returns the frames that have a far larger one on this side. `order` lists them all, from that
// side.
fn SizeRule.far_below_one_on(self, side: Side, sizes: Map<Int, Size>, order: [Int]) -> Set<Int> {
  proved require every frame in order { sizes.has(frame) }
  proved require every frame, _ in sizes { order.has(frame) }
  proved require every i in 0..order.size {
    every j in i + 1..order.size { lies(order[i], side, order[j]) }
  }

  claim every frame, size in sizes {
    result.has(frame) == @has_far_larger(side, sizes, frame, size)
  }

  var found = Set<Int>(), largest: Size = 0
  for at, frame in order {
    invariant every i in 0..at { sizes[order[i]] <= largest }
    invariant largest == 0 or any i in 0..at { sizes[order[i]] == largest }
    invariant every i in 0..order.size {
      found.has(order[i]) == (i < at and @has_far_larger(side, sizes, order[i], sizes[order[i]]))
    }

    size = sizes[frame]
    prove @is_far_below(size, largest) == @has_far_larger(side, sizes, frame, size)
    if @is_far_below(size, largest) { found.add(frame) }
    largest = max(largest, size)
  }

  found
}

fn SizeRule.is_far_below(self, size: Size, other: Size) -> Bool {
  size * 100 < other * min(@percent, max_dip_percent)
}
