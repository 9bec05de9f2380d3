import automation { Curve, Mode, Recorder, Settings }
import ../helpers { curve_of, diagonal }
import ./playing { playing, touch_at }

const settings = Settings { mode: :touch, glide: 8, smoothing: 0, tolerance: 0.0 }

// Returns a recorder whose control has been held at 100 from tick 16 to the playhead, at 32.
fn holding(chosen: Settings = settings) -> Recorder {
  var recorder = playing(chosen, diagonal())
  touch_at(edit recorder, 16, 100.0)
  recorder.advance(32)
  recorder
}

fn written_once() -> Curve {
  curve_of([(0, 0.0), (15, 15.0), (16, 100.0), (32, 100.0), (40, 40.0), (128, 128.0)])
}

test "with no touch, the value follows the curve and there's no edit" {
  var recorder = playing(settings, diagonal())
  recorder.advance(20)
  expect recorder.value() == 20.0
  expect recorder.stop() is none
}

test "the control overrides the curve while it's held, and then glides back" {
  var recorder = holding()
  expect recorder.value() == 100.0
  recorder.release()
  for (time, value) in [(32, 100.0), (36, 70.0), (40, 40.0), (50, 50.0)] {
    recorder.advance(time)
    expect recorder.value() == value
  }

  expect recorder.curve() == diagonal()
  change = recorder.stop() else panic("no edit")
  expect recorder.curve() == written_once()

  var mine = diagonal()
  mine.apply(change)
  expect mine == written_once()
}

test "a stop writes the whole glide, whether or not the control was let go" {
  var recorder = holding()
  if each(true, false) { recorder.release() }
  _ = recorder.stop()
  expect recorder.curve() == written_once()
}

test "with no glide, the value jumps back at the release" {
  var recorder = holding(Settings { ..settings, glide: 0 })
  recorder.release()
  expect recorder.value() == 32.0 and not recorder.is_overriding()
  _ = recorder.stop()
  expect recorder.curve()
    == curve_of([(0, 0.0), (15, 15.0), (16, 100.0), (31, 100.0), (32, 32.0), (128, 128.0)])
}

test "with no glide, a tap that lasts no ticks leaves the curve alone" {
  var recorder = playing(Settings { ..settings, mode: each(Mode.all), glide: 0 }, diagonal())
  touch_at(edit recorder, 30, 5.0)
  if each(true, false) {
    recorder.release()
    recorder.unlatch()
    recorder.advance(60)
  }

  expect recorder.stop() is none and recorder.curve() == diagonal()
}

test "a touch cuts a glide short" {
  var recorder = holding()
  recorder.release()
  touch_at(edit recorder, 37, 0.0)
  _ = recorder.stop()
  expect recorder.curve().points[3..]
    == curve_of([(32, 100.0), (36, 70.0), (37, 0.0), (45, 45.0), (128, 128.0)]).points
}

test "two touches make one edit, which leaves the gap between them alone" {
  var recorder = holding()
  recorder.release()
  touch_at(edit recorder, 81, 0.0)
  change = recorder.stop() else panic("no edit")
  expect recorder.curve().value_at(62) == 62.0 and recorder.curve().value_at(81) == 0.0

  var mine = copy recorder.curve()
  mine.apply(change.reversed())
  expect mine == diagonal()
}

test "while stopped, the control is heard but not written" {
  var recorder = Recorder.new(diagonal(), settings, playhead: 16)
  recorder.touch(5.0)
  recorder.move(6.0)
  expect recorder.value() == 6.0
  recorder.play()
  expect recorder.stop() is none
  recorder.release()
  expect recorder.value() == 16.0 and recorder.curve() == diagonal()
}

test "a glide stops at the end of time" {
  last = (1 << 62) - 1
  var recorder = Recorder.new(diagonal(), Settings { ..settings, glide: last }, playhead: last - 4)
  recorder.play()
  recorder.touch(0.0)
  recorder.advance(each(last - 1, last))
  _ = recorder.stop()
  expect recorder.curve().value_at(last - 1) == 0.0 and recorder.curve().value_at(last) == 128.0
}

test "calls that make no sense are refused, and change nothing" {
  var recorder = holding()
  expect recorder.advance(31) fails :backward
  expect recorder.move(F64.nan()) fails :bad_value
  recorder.release()
  expect recorder.move(1.0) fails :not_held
  expect recorder.touch(F64.infinity()) fails :bad_value
  _ = recorder.stop()
  expect recorder.advance(50) fails :not_playing
  expect recorder.curve() == written_once()
}

test "a line that one stroke has cut passes none of its rounding on to the next" {
  before = curve_of([(0, 0.0), (100, 1.0)])
  var recorder = playing(settings, before)
  for start in 3..90 by 13 {
    recorder.advance(start)
    expect recorder.value() == before.value_at(start)
    recorder.touch(5.0)
    recorder.release()
  }

  _ = recorder.stop()
  expect recorder.curve().points
    .all(point => point.value == 5.0 or point.value == before.value_at(point.time))
}
