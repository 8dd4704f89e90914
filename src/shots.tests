import ./helpers { ticket }

fn states(shot: Shot) -> Text {
  runs = shot.survey().filter(run => run.state is not :outside)
  runs.map(run => "{run.frames.first}-{run.frames.last} {run.state.name}").join(", ")
}

expect states(Shot {}) == ""

test "a frame's state follows from its file and the newest ticket that covers it" {
  files = Map<Frame, FrameFile>.of_pairs([
    (1, :rendered(1, 100)),
    (2, :rendered(1, 100)),
    (3, :rendered(2, 100)),
    (4, :rendered(3, 100)),
    (5, :writing),
    (6, :headerless),
    (7, :unreadable),
    (20, :rendered(1, 100)),
    (21, :writing),
  ])
  expect states(Shot { tickets: [ticket(2, "2-4"), ticket(1, "1-10")], files })
    == "1-1 good, 2-2 outdated, 3-3 good, 4-4 unticketed, 5-5 writing, 6-6 suspect, "
      + "7-7 unreadable, 8-10 missing, 20-20 unticketed, 21-21 writing"
}

test "the widest range is surveyed at once" {
  expect states(Shot { tickets: [ticket(1, "0-999999999999999999")] })
    == "0-999999999999999999 missing"
}

test "a frame that's redone by itself is compared with the current frames of older renders" {
  files = Map<Frame, FrameFile>.of_pairs([
    (1, :rendered(1, 100)),
    (2, :rendered(2, 10)),
    (3, :rendered(1, 100)),
  ])
  expect states(Shot { tickets: [ticket(1, "1-3"), ticket(2, "2")], files })
    == "1-1 good, 2-2 suspect, 3-3 good"
}

test "a frame isn't compared with outdated ones" {
  files = Map<Frame, FrameFile>.of_pairs([
    (1, :rendered(1, 100)),
    (2, :rendered(2, 10)),
    (3, :rendered(1, 100)),
  ])
  expect states(Shot { tickets: [ticket(2, "1-3")], files })
    == "1-1 outdated, 2-2 good, 3-3 outdated"
}
