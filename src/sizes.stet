// The rule for when a frame is suspiciously smaller than its neighbors.
import ./ranges { Frame, FrameSet }

pub type Percent = Int where 0 <= it <= 100

pub data SizeRule {
  reach: u16 = 10,  // A frame's neighbors are this many on each side of it.
  percent: Percent = 50,  // It's small beside a neighbor if it's under this share of it.
  exempt: FrameSet = FrameSet.new(),  // These are meant to be small, as a slate or a fade is.
}

// Whether the frame is small beside more than half of its neighbors, counting only those in
// `sizes`. Going by the majority means that one huge frame doesn't condemn those around it, and nor
// does a cut to a simpler picture.
pub spec fn SizeRule.condemns(self, sizes: Map<Int, Size>, frame: Int, size: Int) -> Bool {
  near = range_list(frame - @reach, frame + @reach + 1)
  neighbors = near.count(other => other != frame and sizes.has(other))
  larger = near.count(other => other != frame and @is_dwarfed(size, sizes.get(other)))
  not @exempt.includes(frame) and 2 * larger > neighbors
}

pub spec fn SizeRule.is_dwarfed(self, size: Int, neighbor: Size?) -> Bool {
  neighbor is some(other) and size * 100 < other * @percent
}

pub fn SizeRule.is_undersized(self, sizes: Map<Int, Size>, frame: Frame, size: Size) -> Bool {
  claim result == @condemns(sizes, frame, size)

  // A frame that's as large as all those around it is never sent back for its size.
  claim if every _, other in sizes { other <= size } { not result }

  if @exempt.has(frame) { return false }
  var neighbors = 0, larger = 0
  for other in frame - @reach..frame + @reach + 1 {
    invariant neighbors == range_list(frame - @reach, other).count(n => n != frame and sizes.has(n))
    invariant larger == range_list(frame - @reach, other)
      .count(n => n != frame and @is_dwarfed(size, sizes.get(n)))

    if other == frame { continue }
    other_size = sizes.get(other) else continue
    neighbors += 1
    if size * 100 < other_size * @percent { larger += 1 }
  }

  2 * larger > neighbors
}
