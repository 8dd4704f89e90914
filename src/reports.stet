// What coordinators are told about a shot: its frames by state, what to redo, and whether it's
// ready.
import ./ranges { Frame, FrameSet }
import ./shots { Run, Shot, are_in_order, is_listed }
import ./tickets { Render, is_covered, is_newest }

pub data Report {
  is_ready: Bool,
  redo: FrameSet,
  good: FrameSet,
  missing: FrameSet,
  outdated: FrameSet,
  suspect: FrameSet,
  writing: FrameSet,
  unticketed: FrameSet,
  unreadable: FrameSet,
  wanted: Map<Render, FrameSet>,  // The frames that should come from each render.
  landed: Map<Render, FrameSet>,  // The finished frames that do come from each render.
  // The frames that can stall, which are the missing, outdated and writing ones. Each is under the
  // render that it's wanted from, or under none if no ticket covers it.
  awaited: Map<Render?, FrameSet>,
}

pub spec fn is_ready(shot: Shot) -> Bool {
  not shot.has_pending_ticket
    and (any frame: Frame { is_covered(shot.tickets, frame) })
    and every frame: Frame {
      if is_covered(shot.tickets, frame) or shot.files.has(frame) {
        shot.is_current(frame) and not shot.is_suspect(frame)
      }
    }
}

pub spec fn needs_redo(shot: Shot, frame: Frame) -> Bool {
  shot.is_missing(frame) or shot.is_outdated(frame) or shot.is_suspect(frame)
}

// Whether the render has yet to deliver the frame.
pub spec fn is_awaited_from(shot: Shot, render: Render, frame: Frame) -> Bool {
  is_newest(shot.tickets, frame, render)
    and (shot.is_missing(frame)
      or shot.is_outdated(frame)
      or shot.files.get(frame) is some(:writing))
}

pub spec fn is_under<K: Key>(groups: Map<K, FrameSet>, key: K, frame: Frame) -> Bool {
  groups.get(key) is some(frames) and frames.includes(frame)
}

// Whether both frames are current, and the first is under a tenth of the other's size, and under
// the share that the user chose. It goes by the files, so that it shares no slip with the size
// rule.
spec fn is_far_smaller(shot: Shot, frame: Frame, other: Frame) -> Bool {
  shot.is_current(frame)
    and shot.is_current(other)
    and shot.files.get(frame) is some(:rendered(_, size))
    and shot.files.get(other) is some(:rendered(_, other_size))
    and size * 10 < other_size
    and size * 100 < other_size * shot.size_rule.percent
}

proof fn dip_is_suspect(shot: Shot, before: Frame, frame: Frame, after: Frame) {
  require before < frame < after, not shot.size_rule.exempt.includes(frame)
  require is_far_smaller(shot, frame, before), is_far_smaller(shot, frame, after)
  claim shot.is_suspect(frame)
}

pub fn Report.of(shot: Shot) -> Report {
  claim result.is_ready == is_ready(shot)
  claim every frame: Frame { result.redo.includes(frame) == needs_redo(shot, frame) }
  claim if result.is_ready {
    every frame: Frame {
      result.good.includes(frame) == is_covered(shot.tickets, frame)
    }
  }

  // Nobody takes delivery of a shot that has a hole, a half-written frame or a superseded one.
  claim if result.is_ready {
    every ticket in shot.tickets {
      every frame: Frame {
        if ticket.frames.includes(frame) {
          shot.files.get(frame) is some(:rendered(render, _)) and render >= ticket.render
        }
      }
    }
  }

  claim if result.is_ready {
    every _, file in shot.files { file is :rendered(_, _) }
  }

  // A black frame between two real pictures is sent back, whatever else lies between them.
  claim every before: Frame, frame: Frame, after: Frame {
    if before < frame < after
        and is_far_smaller(shot, frame, before)
        and is_far_smaller(shot, frame, after)
        and not shot.size_rule.exempt.includes(frame) {
      result.redo.includes(frame) and not result.is_ready
    }
  } by {
    dip_is_suspect(shot, before, frame, after)
  }

  // No machine is sent to a frame that another is writing, or that nobody has asked for.
  claim every frame: Frame {
    if result.redo.includes(frame) {
      shot.files.get(frame) is not some(:writing) and is_covered(shot.tickets, frame)
    }
  }

  claim every frame: Frame { result.missing.includes(frame) == shot.is_missing(frame) }
  claim every frame: Frame { result.outdated.includes(frame) == shot.is_outdated(frame) }
  claim every frame: Frame { result.suspect.includes(frame) == shot.is_suspect(frame) }
  claim every frame: Frame {
    result.unticketed.includes(frame) == shot.is_unticketed(frame)
  }

  claim every frame: Frame {
    result.unreadable.includes(frame) == shot.is_unreadable(frame)
  }

  claim every frame: Frame {
    result.writing.includes(frame) == (shot.files.get(frame) is some(:writing))
  }

  claim every render: Render, frame: Frame {
    is_under(result.wanted, render, frame) == is_newest(shot.tickets, frame, render)
  }

  claim every render: Render, frame: Frame {
    is_under(result.landed, render, frame)
      == (shot.files.get(frame) is some(:rendered(actual, _)) and actual == render)
  }

  claim every render: Render, frame: Frame {
    is_under(result.awaited, some(render), frame) == is_awaited_from(shot, render, frame)
  }

  claim every frame: Frame {
    is_under(result.awaited, none, frame)
      == (shot.files.get(frame) is some(:writing) and not is_covered(shot.tickets, frame))
  }

  runs = shot.survey()
  Report {
    is_ready: not shot.has_pending_ticket
      and runs.any(run => run.state is :good)
      and runs.all(run => run.state is :good | :outside),
    redo: frames_where(runs, run => run.state is :missing | :outdated | :suspect),
    good: frames_where(runs, run => run.state is :good),
    missing: frames_where(runs, run => run.state is :missing),
    outdated: frames_where(runs, run => run.state is :outdated),
    suspect: frames_where(runs, run => run.state is :suspect),
    writing: frames_where(runs, run => run.state is :writing),
    unticketed: frames_where(runs, run => run.state is :unticketed),
    unreadable: frames_where(runs, run => run.state is :unreadable),
    wanted: grouped(runs, run => run.wanted),
    landed: grouped(runs, run => landed_render(shot, run)),
    awaited: grouped<Render?>(runs, run => if run.state is :missing | :outdated | :writing {
      some(run.wanted)
    } else {
      none
    }),
  }
}

fn frames_where(runs: [Run], is_chosen: pure fn(Run) -> Bool uses nothing) -> FrameSet {
  proved require are_in_order(runs)
  claim every frame: Frame {
    result.includes(frame) == any run in runs { is_chosen(run) and run.frames.has(frame) }
  }

  var frames = FrameSet.new()
  for run in runs {
    if is_chosen(run) { frames.add(run.frames) }
  }

  frames
}

// Leaves out the runs that have no key.
fn grouped<K: Key + Copy>(
  runs: [Run],
  key_of: pure fn(Run) -> K? uses nothing,
) -> Map<K, FrameSet> {
  proved require are_in_order(runs)
  claim every key: K, frame: Frame {
    is_under(result, key, frame)
      == any run in runs { key_of(run) == some(key) and run.frames.has(frame) }
  }

  var groups = Map<K, FrameSet>()
  for run in runs {
    key = key_of(run) else continue
    groups.get_or_insert(key, FrameSet.new()).add(run.frames)
  }

  groups
}

fn landed_render(shot: Shot, run: Run) -> Render? {
  if shot.files.get(run.frames.first) is some(:rendered(render, _)) { render } else { none }
}
