// Where a survey throws. It spreads its aims evenly over the part of the map that's in view.
import extra/zoomable/zoom { Zoom }
import ./aim { Aim }
import ./chart { aim_at, is_in_frame, place_of }
import ./dots { Dot }
import ./vector { Vector }

// Surveys stop when a map has this many dots, since more would be slow to draw. The player's own
// throws are never refused.
pub const fullest_map = 30_000
pub const survey_size = 2000

// Steps of these sizes never fall in a pattern that leaves holes, however many are taken (Roberts's
// R2 sequence). So a second survey fills the gaps that the first one left.
const hop = Vector { x: 0.7548776662466927, y: 0.5698402909980532 }

// The aims for the next survey, given the dots that the map has, and how many are the player's.
pub fn plan_survey(dots: [Dot], own_dots: [Dot], zoom: Zoom) -> List<Aim> {
  claim result.size == (fullest_map - dots.size).clamp(0, survey_size)

  done = count_in_frame(dots, zoom) - count_in_frame(own_dots, zoom)

  // The corners are set in a little, so that rounding an aim never takes it out of the frame.
  top_left = place_of(aim_at(Vector { x: 0.005, y: 0.005 }, zoom), zoom)
  span = place_of(aim_at(Vector { x: 0.995, y: 0.995 }, zoom), zoom) - top_left
  List.filled_by((fullest_map - dots.size).clamp(0, survey_size), i => {
    travel = hop * F64(done + i + 1)
    aim_at(
      top_left
        + Vector { x: span.x * travel.x.floor_mod(1.0), y: span.y * travel.y.floor_mod(1.0) },
      zoom,
    )
  })
}

fn count_in_frame(dots: [Dot], zoom: Zoom) -> Int {
  dots.count(dot => is_in_frame(place_of(dot.aim, zoom)))
}
