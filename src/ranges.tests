fn tidied(text: Str) -> Text? { parse(text).map(frames => frames.text()) }

expect FrameSet.new().text() == "none"
expect tidied("7") == "7"
expect tidied("0007-0009") == "7-9"
expect tidied("10-12, 1, 3-4,2,11") == "1-4,10-12"
expect tidied("1-100,5-6,102") == "1-100,102"
expect tidied("0-999999999999999999") == "0-999999999999999999"

test "a malformed list is refused" {
  text = each("", "1,", "-1", "1-", "2-1", "1-2-3", "+1", "1 2", "x", "1000000000000000000")
  expect parse(text) is none
}

type Small = Int where 0 <= it <= 30

test "a list reads back as the frames that it names" (first: Small, others: List<(Small, Small)>) {
  var text = "{first}", named = Set.of([first])
  for (a, b) in others {
    text.add(",{min(a, b)}-{max(a, b)}")
    for frame in min(a, b)..=max(a, b) { named.add(frame) }
  }

  frames = parse(text) else panic("the list is well formed")
  for frame in 0..=30 { expect frames.has(frame) == named.has(frame) }
  expect parse(frames.text()) == frames
}

fn left_of(text: Str, removed: Str) -> Text? {
  (try FrameSet.read(text)).without(try FrameSet.read(removed)).text()
}

expect left_of("1-10", "none") == "1-10"
expect left_of("none", "1-10") == "none"
expect left_of("1-10", "1,4-5,10-12") == "2-3,6-9"
expect left_of("0-2,4,6-8", "2-6") == "0-1,7-8"
expect left_of("0-999999999999999999", "7") == "0-6,8-999999999999999999"
expect left_of("0-999999999999999999", "0,999999999999999999") == "1-999999999999999998"

fn spanning(ends: [(Small, Small)]) -> FrameSet {
  FrameSet.of(ends.map(((a, b)) => Range { first: min(a, b), last: max(a, b) }))
}

test "taking frames out of a list leaves just the others" (
  listed: List<(Small, Small)>,
  removed: List<(Small, Small)>,
) {
  left = spanning(listed).without(spanning(removed))
  for frame in 0..=31 {
    expect left.has(frame) == (spanning(listed).has(frame) and not spanning(removed).has(frame))
  }
}

fn within(text: Str, first: Frame, last: Frame) -> Text? {
  limits = Range { first, last }
  FrameSet.of((try parse(text)).overlapping(limits).map(range => range.cut_to(limits))).text()
}

expect within("1-3,5,7-9,11", 3, 8) == "3,5,7-8"
expect within("1-3,7-9", 4, 6) == "none"
expect within("1-9", 4, 6) == "4-6"
