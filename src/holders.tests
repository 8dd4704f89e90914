type Delay = Int where 0 <= it <= 60  // Hundredths of a second.

// Returns the files that are given up on. Each is let go its delay after it's first tried.
fn Holders.outlasted_by(edit self, delays: Map<Text, Duration>) -> Set<Text> {
  var due = Map<Text, MonotonicTime>(), held = Set<Text>()
  try_each(delays.keys(), name => {
    now = Clock.monotonic()
    is_held = now < due.get_or_insert(name, now + delays[name])
    @record_try(name, is_held, now)
    if is_held { held.add(name) }
  })

  held
}

test "each holder gets a quarter of a second, and all of them together no more" (
  drawn: List<Delay>,
) {
  var delays = Map<Text, Duration>(), holders = Holders.new()
  for at, delay in drawn { delays["{at}"] = 10ms * delay }
  start = Clock.monotonic()
  held = holders.outlasted_by(delays)
  expect Clock.monotonic() - start <= 260ms
  for name, delay in delays { expect held.has(name) == (delay > 250ms) }
}

test "a hung holder isn't waited for twice, but one that has let go gets its time again" {
  delays = Map<Text, Duration>.of_pairs([("hung", 1h), ("live", 200ms)])
  var holders = Holders.new()
  expect holders.outlasted_by(delays).keys() == ["hung"]
  start = Clock.monotonic()
  expect holders.outlasted_by(delays).keys() == ["hung"]
  expect Clock.monotonic() - start < 250ms
}
