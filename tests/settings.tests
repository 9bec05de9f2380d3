// Each setting has to shape every stroke, however that stroke began.

import automation { Curve, Mode, Recorder, Settings }
import ../helpers { curve_of }
import ./playing { move_at }

type Beginning = touch | configure | loop_to | seek | stop | latched_loop

// Returns a playing recorder, over a curve that's 0, whose control is held at 0 from tick 0.
fn begun(beginning: Beginning, settings: Settings) -> Recorder {
  plain = Settings { mode: :touch, glide: 0, smoothing: 0, tolerance: 0.0 }
  var recorder = Recorder.new(Curve.new([]), if beginning is :configure { plain } else { settings })
  if beginning is :configure { recorder.configure(settings) }
  recorder.play()
  recorder.touch(0.0)
  match beginning {
    :touch | :configure => {}
    :loop_to => _ = recorder.loop_to(0)
    :seek => _ = recorder.seek(0)
    :stop => {
      _ = recorder.stop()
      recorder.play()
    }
    :latched_loop => {
      recorder.release()
      _ = recorder.loop_to(0)
      recorder.touch(0.0)
    }
  }

  recorder
}

test "every stroke has the chosen smoothing and glide" {
  settings = Settings { mode: each(Mode.all), glide: 8, smoothing: 4, tolerance: 0.0 }
  var recorder = begun(each(Beginning.all), settings)
  move_at(edit recorder, 16, 1.0)
  recorder.advance(32)
  _ = recorder.stop()
  expect recorder.curve() == curve_of([(0, 0.0), (12, 0.0), (16, 1.0), (32, 1.0), (40, 0.0)])
}

test "every stroke is thinned by the chosen tolerance, and by no more" {
  (bump, is_kept) = each((0.25, false), (0.2501, true))
  settings = Settings { mode: each(Mode.all), glide: 8, smoothing: 16, tolerance: 0.25 }
  var recorder = begun(each(Beginning.all), settings)
  for (time, value) in [(16, bump), (32, 0.0)] { move_at(edit recorder, time, value) }

  _ = recorder.stop()
  expect recorder.curve()
    == if is_kept {
      curve_of([(0, 0.0), (16, bump), (32, 0.0), (40, 0.0)])
    } else {
      curve_of([(0, 0.0), (32, 0.0), (40, 0.0)])
    }
}

test "a long tremor within the tolerance leaves only a point for each batch" {
  settings = Settings { mode: each(Mode.all), glide: 8, smoothing: 1, tolerance: 0.25 }
  var recorder = begun(each(Beginning.all), settings)
  for time in 1..1000 { move_at(edit recorder, time, F64(time % 2) / 4.0) }

  _ = recorder.stop()
  expect recorder.curve().points.map(point => point.time) == [0, 255, 510, 765, 999, 1007]
}
