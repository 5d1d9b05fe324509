import extra/gestures { Motion }
import ./chart { zoom_after }
import ./dots { throw_each }

test "a survey covers each sixteenth of the view about equally" {
  zoom = each(Zoom(4.0, 0.3, 0.7), Zoom(64.0, 0.5, 0.9))
  var counts = [0; 16]
  for aim in plan_survey([], [], zoom) {
    place = place_of(aim, zoom)
    expect is_in_frame(place)
    counts[(place.y * 4.0).to_int_clamped(0, 3) * 4 + (place.x * 4.0).to_int_clamped(0, 3)] += 1
  }

  expect counts.all(count => 115 <= count <= 135)
}

// A pinch about some point of the map, with a drag that may be long enough to reach any edge.
data Gesture { x: u8, y: u8, dx: i8, dy: i8, doublings: i8 }

test "wherever the view is taken, a survey's aims are all in it and all different" (
  gestures: List<Gesture>,
) {
  var zoom = Zoom()
  for Gesture { x, y, dx, dy, doublings } in gestures {
    motion = Motion {
      x: F64(x),
      y: F64(y),
      dx: F64(dx).powi(3),
      dy: F64(dy).powi(3),
      scale: (2.0).powi(doublings),
    }

    zoom = zoom_after(zoom, motion, 255.0)
  }

  plan = plan_survey([], [], zoom)
  expect plan.all(aim => is_in_frame(place_of(aim, zoom)))
  expect Set.of(plan).size == 2000
}

test "a second survey repeats none of the first one's aims" {
  set_time_limit(120s)
  zoom = Zoom(8.0, 0.9, 0.1)
  first = plan_survey([], [], zoom)
  second = plan_survey(throw_each(:twins, first), [], zoom)
  expect Set.of(first + second).size == 4000
}

test "a survey stops short of overfilling the map" {
  dot = Dot.thrown(:twins, Aim { angle: 0, speed: 9000 })
  expect plan_survey(List.filled(29_993, dot), [], Zoom()).size == 7
  expect plan_survey(List.filled(30_001, dot), [], Zoom()).is_empty()
}
