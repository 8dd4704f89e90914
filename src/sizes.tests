import ./helpers { frame_set }

// Returns the positions of the undersized frames.
fn undersized(sizes: [Size], rule: SizeRule = SizeRule {}) -> List<Int> {
  var by_frame = Map<Int, Size>()
  for frame, size in sizes { by_frame[frame] = size }
  rule.undersized(by_frame).keys().sorted()
}

fn repeated(count: Size, size: Size) -> List<Size> { List.filled(count, size) }

test "a frame has to be under half the size of its neighbors" {
  expect undersized([100, 100, 49, 100, 100]) == [2]
  expect undersized([100, 100, 50, 100, 100]) == []
}

test "the first and last frames are judged by size, but a lone one can't be" {
  expect undersized([1, 100, 100, 100, 1]) == [0, 4]
  expect undersized([1]) == []
}

test "one huge frame doesn't condemn the others" { expect undersized([100, 9000, 100]) == [] }

test "a cut to a simpler picture isn't suspect" {
  expect undersized(repeated(30, 1000) + repeated(30, 10)) == []
}

test "a run of frames at a tenth of the size is found if it's no longer than the reach" {
  good = repeated(30, 1000)
  expect undersized(good + repeated(10, 100) + good).size == 10
  expect undersized(good + repeated(11, 100) + good) == []
  expect undersized(good + repeated(11, 100) + good, SizeRule { reach: 11 }).size == 11
}

test "a run of frames under a tenth of the size is found however long it is" {
  good = repeated(30, 1000)
  length = each(10, 11, 500)
  expect undersized(good + repeated(length, each(1, 99)) + good)
    == List.filled_by(length, i => 30 + i)
}

test "a frame has to be under a tenth of one on each side" {
  rule = SizeRule { reach: 0 }
  expect undersized([1000, 99, 991], rule) == [1]
  expect undersized([1000, 99, 990], rule) == []
  expect undersized([990, 99, 1000], rule) == []
}

test "ordinary frames between two huge ones are suspect, even if those are exempt" {
  sizes = repeated(2, 100) + [9000] + repeated(3, 100) + [9000, 100]
  expect undersized(sizes, SizeRule { exempt: frame_set("2,6") }) == [3, 4, 5]
}

test "empty, equal and enormous sizes are judged like any others" {
  expect undersized([]) == [] and undersized([0, 0, 0]) == []
  expect undersized([1 << 56, 0, 1 << 56, 1 << 56], SizeRule { reach: 0 }) == [1]
}

test "the share that makes a frame suspect can be changed, and frames can be exempted" {
  expect undersized([100, 89, 100], SizeRule { percent: 90 }) == [1]
  expect undersized([100, 1, 100], SizeRule { percent: 0 }) == []
  expect undersized([1, 100, 100, 100, 1], SizeRule { exempt: frame_set("0") }) == [4]
}
