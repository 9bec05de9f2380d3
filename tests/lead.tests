import automation { Curve, Punch, Recorder, Settings }
import ../helpers { Notch, Tick, any_curve, curve_of }
import ./playing {
  expect_heard, expect_shape, level, move_at, playing, release_at, stop_at, touch_at,
}

const settings = Settings { mode: :touch, glide: 500, smoothing: 0, tolerance: 0.0, lead: 100 }

test "a slope leads up to a touch, but the live value follows the touch at once" {
  (chosen, slope_start) = each(
    (settings, 900),
    (Settings { ..settings, lead: 0 }, 999),
    (Settings { mode: :touch, glide: 500, smoothing: 0, tolerance: 0.0 }, 999),
  )

  var recorder = playing(chosen)
  recorder.advance(999)
  expect recorder.value() == 0.2
  touch_at(edit recorder, 1000, 0.9)
  expect recorder.value() == 0.9
  release_at(edit recorder, 2000)
  recorder.advance(3000)
  change = recorder.stop() else panic("no edit")
  expect_shape(recorder.curve(), [(slope_start, 0.2), (1000, 0.9), (2000, 0.9), (2500, 0.2)])

  var mine = level()
  mine.apply(change)
  expect mine == recorder.curve()
}

test "a slope replaces the points under it, and undo gives them back" {
  curve = curve_of([(800, 0.1), (950, 0.4), (1100, 0.1)])
  var recorder = playing(settings, curve)
  touch_at(edit recorder, 1000, 0.9)
  release_at(edit recorder, 2000)
  recorder.advance(3000)
  change = recorder.stop() else panic("no edit")
  expect_shape(recorder.curve(), [(800, 0.1), (900, 0.3), (1000, 0.9), (2000, 0.9), (2500, 0.1)])
  recorder.undo(change)
  expect recorder.curve() == curve
}

test "a slope runs to the last value on the tick of the touch" {
  var recorder = playing(settings)
  touch_at(edit recorder, 1000, 0.9)
  if each(true, false) {
    recorder.move(0.6)
  } else {
    recorder.release()
    recorder.touch(0.6)
  }

  expect_shape(stop_at(edit recorder, 1200), [(900, 0.2), (1000, 0.6), (1200, 0.6), (1700, 0.2)])
}

test "a slope begins on the glide that the touch cuts short" {
  var recorder = playing(settings)
  touch_at(edit recorder, 1000, 0.7)
  release_at(edit recorder, 2000)
  if each(true, false) {
    touch_at(edit recorder, 2300, 0.1)
    recorder.release()
  }

  touch_at(edit recorder, 2300, 0.9)
  expect_shape(stop_at(edit recorder, 2600), [
    (900, 0.2),
    (1000, 0.7),
    (2000, 0.7),
    (2200, 0.5),
    (2300, 0.9),
    (2600, 0.9),
    (3100, 0.2),
  ])
}

test "a slope reaches back over a glide that has landed, as far as its release" {
  (lead, time, foot) = each(
    (100, 2499, [(2399, 0.301)].list()),
    (100, 2500, [(2400, 0.3)].list()),
    (100, 2550, [(2450, 0.25)].list()),
    (1000, 2600, List<(Int, F64)>()),
  )

  var recorder = playing(Settings { ..settings, lead })
  touch_at(edit recorder, 1000, 0.7)
  release_at(edit recorder, 2000)
  expect_heard(edit recorder, time, [(2000, 0.7), (2500, 0.2)])
  recorder.touch(0.9)
  expect_shape(
    stop_at(edit recorder, 3000),
    [(1000 - lead, 0.2), (1000, 0.7), (2000, 0.7)].list()
      + foot
      + [(time, 0.9), (3000, 0.9), (3500, 0.2)],
  )
}

test "a second touch doesn't click, whenever it comes" (
  pairs: List<(Tick, Notch)>,
  glide: Tick,
  lead: Tick,
) {
  gap = each(1..45)
  chosen = Settings { ..settings, mode: each(:touch, :latch), glide, lead: lead + 1 }
  var recorder = playing(chosen, any_curve(pairs))
  recorder.touch(-3.0)
  release_at(edit recorder, 5)
  recorder.unlatch()

  // The way up is spread evenly over the lead, or over all the time since the release.
  time = 5 + gap
  length = min(chosen.lead, gap)
  recorder.advance(time - length)
  step = (3.0 - recorder.value()) / F64(length)
  touch_at(edit recorder, time, 3.0)
  after = stop_at(edit recorder, time + 1)
  for tick in time - length..time {
    expect (after.value_at(tick + 1) - after.value_at(tick)).is_near(step, 1e-9)
  }
}

test "a touch of a control that's held or latched gets no slope" {
  var recorder = playing(Settings { ..settings, mode: :latch })
  touch_at(edit recorder, 1000, 0.9)
  if each(true, false) { release_at(edit recorder, 1500) }
  touch_at(edit recorder, 2000, 0.4)
  expect_shape(stop_at(edit recorder, 2500), [
    (900, 0.2),
    (1000, 0.9),
    (1999, 0.9),
    (2000, 0.4),
    (2500, 0.4),
    (3000, 0.2),
  ])
}

fn trimmed(lead: Int) -> Curve {
  var recorder = playing(Settings { ..settings, mode: :trim, lead })
  touch_at(edit recorder, 1000, 0.9)
  move_at(edit recorder, 1500, 1.0)
  release_at(edit recorder, 2000)
  stop_at(edit recorder, 3000)
}

test "a trim gets no slope" {
  expect trimmed(lead: 100) == trimmed(lead: 0)
  expect_shape(trimmed(lead: 100), [(1499, 0.2), (1500, 0.3), (2000, 0.3), (2500, 0.2)])
}

test "with no glide, a touch that ends on its own tick gets no slope" {
  var recorder = playing(Settings { ..settings, glide: 0 })
  touch_at(edit recorder, 1000, 0.9)
  expect recorder.preview() == level()
  if each(true, false) {
    release_at(edit recorder, 1000)
    recorder.advance(3000)
  }

  expect recorder.stop() is none
}

test "a touch with a jump on its own tick gets no slope" {
  var recorder = playing(Settings { ..settings, mode: each(:touch, :latch) })
  touch_at(edit recorder, 1000, 0.9)
  if each(true, false) { recorder.release() }
  expect (if each(true, false) { recorder.seek(0) } else { recorder.loop_to(0) }) is none
}

test "a touch that writes nothing leaves a glide that it cut as it would be with no lead" {
  curves = [0, 100].map(lead => {
    var recorder = playing(Settings { ..settings, lead })
    recorder.touch(0.7)
    release_at(edit recorder, 2000)
    touch_at(edit recorder, 2300, 0.9)
    _ = recorder.seek(0)
    copy recorder.curve()
  })

  expect curves[0] == curves[1]
}

test "a touch that writes nothing doesn't shorten the next slope" {
  var recorder = playing(Settings { ..settings, glide: 0 })
  touch_at(edit recorder, 950, 0.5)
  recorder.release()
  touch_at(edit recorder, 1000, 0.9)
  expect_shape(stop_at(edit recorder, 1200), [(900, 0.2), (1000, 0.9), (1199, 0.9), (1200, 0.2)])
}

test "a stop on the tick of the touch writes the slope with the glide" {
  var recorder = playing(settings)
  touch_at(edit recorder, 1000, 0.9)
  expect_shape(stop_at(edit recorder, 1000), [(900, 0.2), (1000, 0.9), (1500, 0.2)])
}

type Beginning = play | seek | loop_to

test "a slope begins no earlier than the pass" {
  (start, slope_start) = each((850, 900), (960, 960), (1000, 999))
  var recorder = playing(settings)
  recorder.advance(2000)
  match each(Beginning.all) {
    :seek => _ = recorder.seek(start)
    :loop_to => _ = recorder.loop_to(start)
    :play => {
      _ = recorder.stop()
      _ = recorder.seek(start)
      recorder.play()
    }
  }

  touch_at(edit recorder, 1000, 0.9)
  expect_shape(stop_at(edit recorder, 1200), [
    (slope_start, 0.2),
    (1000, 0.9),
    (1200, 0.9),
    (1700, 0.2),
  ])
}

test "a slope leaves what was performed before it, whatever the glide" {
  glide = each(0, 20, 49, 50, 51, 500)
  between = if glide == 0 { [(1999, 0.7), (2000, 0.2)].list() } else { [(2000, 0.7)].list() }
  var recorder = playing(Settings { ..settings, glide })
  touch_at(edit recorder, 1000, 0.7)
  release_at(edit recorder, 2000)
  touch_at(edit recorder, 2050, 0.9)
  recorder.advance(2200)
  _ = recorder.seek(0)
  expect_shape(
    recorder.curve(),
    [(900, 0.2), (1000, 0.7)].list() + between + [(2050, 0.9), (2199, 0.9), (2200, 0.2)],
  )
}

test "a slope reaches back no further than the glide of a trim that rested" {
  var recorder = playing(Settings { ..settings, mode: :trim, lead: 0 })
  touch_at(edit recorder, 1000, 0.5)
  release_at(edit recorder, 2000)
  recorder.advance(2600)
  recorder.configure(Settings { ..settings, lead: 1000 })
  recorder.touch(0.9)
  expect_shape(stop_at(edit recorder, 3000), [(2000, 0.2), (2600, 0.9), (3000, 0.9), (3500, 0.2)])
}

test "a slope leaves a value that was let go on the tick of its touch" {
  var recorder = playing(settings)
  touch_at(edit recorder, 1000, 0.7)
  recorder.release()
  touch_at(edit recorder, 1050, 0.9)
  expect_shape(stop_at(edit recorder, 1050), [(900, 0.2), (1000, 0.7), (1050, 0.9), (1550, 0.2)])
}

test "a slope stays in the punch range, and a touch that waits or glides in gets none" {
  (time, arrival) = each((900, 1500), (1000, 1500), (1040, 1040))
  var recorder = playing(settings, punch: Punch { start: 1000, end: 3000 })
  touch_at(edit recorder, time, 0.9)
  expect_shape(stop_at(edit recorder, 3500), [
    (1000, 0.2),
    (arrival, 0.9),
    (2500, 0.9),
    (3000, 0.2),
  ])
}

test "a pause during the glide in resumes with a jump, whatever the lead" {
  var recorder = playing(settings, punch: Punch { start: 1000, end: 3000 })
  recorder.touch(0.9)
  _ = stop_at(edit recorder, 1050)
  recorder.play()
  expect_shape(stop_at(edit recorder, 3500), [
    (1000, 0.2),
    (1049, 0.2686),
    (1050, 0.9),
    (2500, 0.9),
    (3000, 0.2),
  ])
}

test "a new range has to take in the slope" {
  var recorder = playing(settings)
  touch_at(edit recorder, 1000, 0.9)
  release_at(edit recorder, 2000)
  recorder.advance(each(2500, 2600))
  expect recorder.set_punch(Punch { start: each(901, 1000), end: 3000 }) fails :recording
  recorder.set_punch(Punch { start: 900, end: 3000 })
}

test "the lead is changed like the other settings" {
  var recorder = playing(settings)
  recorder.advance(990)
  recorder.configure(Settings { ..settings, lead: 300 })
  touch_at(edit recorder, 1000, 0.9)
  expect recorder.configure(settings) fails :recording
  expect_shape(stop_at(edit recorder, 1200), [(700, 0.2), (1000, 0.9), (1200, 0.9), (1700, 0.2)])
}

test "a slope isn't thinned, or bent by smoothing" {
  var recorder = playing(Settings { ..settings, smoothing: 200, tolerance: 1.0 })
  touch_at(edit recorder, 1000, 0.3)
  move_at(edit recorder, 1010, 0.9)
  expect stop_at(edit recorder, 1010)
    == curve_of([(0, 0.2), (900, 0.2), (1000, 0.3), (1010, 0.9), (1510, 0.2)])
}

test "the longest lead works at both ends of time, on a curve with no points" {
  last = (1 << 62) - 1
  (time, slope_start) = each((1 - last, -last), (last - 500, -500))
  var recorder =
    Recorder.new(Curve.new([], fallback: 0.2), Settings { ..settings, lead: last }, playhead: -last)
  recorder.play()
  touch_at(edit recorder, time, 0.9)
  expect stop_at(edit recorder, time).points
    == curve_of([(slope_start, 0.2), (time, 0.9), (time + 500, 0.2)]).points
}
