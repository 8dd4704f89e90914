import ./helpers { frame_set }

// Returns the positions of the undersized frames.
fn undersized(sizes: [Size], rule: SizeRule = SizeRule {}) -> List<Int> {
  var by_frame = Map<Int, Size>(), found = List<Int>()
  for frame, size in sizes { by_frame[frame] = size }
  for frame, size in sizes {
    if rule.is_undersized(by_frame, frame, size) { found.push(frame) }
  }

  found
}

fn repeated(count: Size, size: Size) -> List<Size> { List.filled(count, size) }

test "a frame has to be under half the size of its neighbors" {
  expect undersized([100, 100, 49, 100, 100]) == [2]
  expect undersized([100, 100, 50, 100, 100]) == []
}

test "the first and last frames are judged too, but a lone one can't be" {
  expect undersized([1, 100, 100, 100, 1]) == [0, 4]
  expect undersized([1]) == []
}

test "one huge frame doesn't condemn the others" { expect undersized([100, 9000, 100]) == [] }

test "a cut to a simpler picture isn't suspect" {
  expect undersized(repeated(30, 1000) + repeated(30, 10)) == []
}

test "a run of bad frames is found if it's no longer than the reach" {
  good = repeated(30, 1000)
  expect undersized(good + repeated(10, 1) + good).size == 10
  expect undersized(good + repeated(11, 1) + good) == []
  expect undersized(good + repeated(11, 1) + good, SizeRule { reach: 11 }).size == 11
}

test "the share can be changed, and frames can be exempted" {
  expect undersized([100, 89, 100], SizeRule { percent: 90 }) == [1]
  expect undersized([100, 1, 100], SizeRule { percent: 0 }) == []
  expect undersized([1, 100, 100, 100, 1], SizeRule { exempt: frame_set("0") }) == [4]
}
