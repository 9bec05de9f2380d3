import automation { Edit, Recorder, Settings, StaleEdit }
import ../helpers { diagonal }
import ./playing { release_at }

const settings = Settings { mode: :latch, glide: 8, smoothing: 0, tolerance: 0.0 }

// Records a value over a range, and leaves the recorder playing from 0.
fn record(edit recorder: Recorder, value: F64, from: Int, to: Int) -> Edit {
  _ = recorder.seek(from)
  recorder.play()
  recorder.touch(value)
  release_at(edit recorder, to)
  recorder.seek(0) else panic("no edit")
}

test "the preview shows the pass so far, with its glide" {
  var recorder = Recorder.new(diagonal(), settings)
  expect recorder.preview() == diagonal()
  recorder.play()
  recorder.touch(100.0)
  recorder.advance(32)
  preview = recorder.preview()
  expect [10, 36, 64].map(time => preview.value_at(time)) == [100.0, 70.0, 64.0]
  expect recorder.curve() == diagonal()
  _ = recorder.stop()
  expect recorder.curve() == preview
}

test "passes are undone and redone in turn, even during playback" {
  var recorder = Recorder.new(diagonal(), settings)
  first = record(edit recorder, 100.0, 0, 64)
  second = record(edit recorder, 50.0, 0, 32)
  both = recorder.preview()

  expect recorder.undo(first) fails StaleEdit {}
  recorder.undo(second)
  expect recorder.value() == 100.0
  recorder.undo(first)
  expect recorder.curve() == diagonal()

  expect recorder.redo(second) fails StaleEdit {}
  recorder.redo(first)
  recorder.redo(second)
  expect recorder.curve() == both
}

test "nothing is undone under a pass that has started to write" {
  var recorder = Recorder.new(diagonal(), settings)
  change = record(edit recorder, 100.0, 64, 96)
  recorder.touch(5.0)
  expect recorder.undo(change) fails :recording
  recorder.release()
  recorder.unlatch()
  recorder.advance(20)
  expect not recorder.is_overriding()
  expect recorder.undo(change) fails :recording
}

test "a tap that overrides nothing doesn't stand in the way of an undo" {
  var recorder = Recorder.new(diagonal(), Settings { ..settings, glide: 0 })
  change = record(edit recorder, 100.0, 64, 96)
  recorder.touch(5.0)
  recorder.release()
  recorder.unlatch()
  recorder.advance(each(0, 20))
  recorder.undo(change)
  expect recorder.curve() == diagonal()
}

test "the mode can change between gestures, but not during one" {
  var recorder = Recorder.new(diagonal(), settings, playhead: 16)
  trim = Settings { ..settings, mode: :trim }
  recorder.touch(5.0)
  expect recorder.configure(trim) fails :recording
  recorder.release()
  recorder.configure(trim)
  recorder.touch(5.0)
  expect recorder.value() == 16.0
}
