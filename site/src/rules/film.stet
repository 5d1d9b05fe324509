// An encounter as it's shown, and what's on show at each moment. The whole of it is worked out
// first, so the frame rate, pauses and rewinding can't change what happens.
import ./camera { CameraPath }
import ./encounter { Encounter, Ending, clock_years }
import ./frames { Frame, index_at_second, index_in_year }
import ./motion { step }
import ./pacing { paced_frames }
import ./sky { Sky, Star }
import ./vector { Vector }

pub type Film {
  pub readonly frames: List<Frame>,
  pub readonly ending: Ending,
  pub readonly verdict_seconds: F64,  // After this the stars fly on a little, to say goodbye.
  pub readonly verdict_year: F64,     // Unlike the ending's years, it isn't rounded.
  pub readonly camera_path: CameraPath,
}
  claim @frames.size > 0

pub fn Film.new(encounter: Encounter) -> Film {
  spec verdict = encounter.earlier.size

  // It shows every step of the encounter, in order, starting at once.
  claim result.frames.size > verdict and result.frames[0].seconds == 0.0
  claim every i in 0..verdict { identical(result.frames[i].sky, encounter.earlier[i]) }

  // The verdict is the encounter's, and comes as its last step is shown.
  claim identical(result.frames[verdict], Frame {
    seconds: result.verdict_seconds,
    sky: encounter.last,
  })

  claim identical(result.ending, encounter.ending())
  claim identical(result.verdict_year, min(encounter.last.years, 3000.0))

  // An undecided film stops there. In any other, the stars fly on under the same gravity.
  claim (result.frames.size == verdict + 1) == (encounter.outcome is :undecided)
  claim every i in verdict + 1..result.frames.size {
    identical(result.frames[i].sky, step(result.frames[i - 1].sky, encounter.last.energy()))
  }

  frames = paced_frames(encounter)
  verdict_seconds = frames[encounter.earlier.size].seconds
  verdict_year = min(encounter.last.years, clock_years)
  camera_path = CameraPath(frames)
  Film { frames, ending: encounter.ending(), verdict_seconds, verdict_year, camera_path }
}

pub fn Film.seconds(self) -> F64 { @frames[@frames.size - 1].seconds }

// The latest step that has been reached by this time.
pub fn Film.sky_at(self, seconds: F64) -> Sky {
  // Orbits are worked out from a sky, so a film gives out only ones that the stars really reached.
  claim identical(result, @frames[index_at_second(@frames, seconds)].sky)

  @frames[index_at_second(@frames, seconds)].sky
}

// The steps before and after this time, and how far it is from one to the other.
fn Film.steps_around(self, seconds: F64) -> (Sky, Sky, F64) {
  index = index_at_second(@frames, seconds)
  before = @frames[index]
  after = @frames.get(index + 1) else return (before.sky, before.sky, 0.0)
  (before.sky, after.sky, (seconds - before.seconds) / (after.seconds - before.seconds))
}

// Where a star is drawn. It glides from each step to the next.
pub fn Film.position_at_second(self, seconds: F64, star: Star) -> Vector {
  (before, after, fraction) = @steps_around(seconds)
  before.body(star).position.toward(after.body(star).position, fraction)
}

// The year on the clock, with its fraction. It stops at the verdict.
pub fn Film.exact_year_at(self, seconds: F64) -> F64 {
  (before, after, fraction) = @steps_around(seconds)
  min(before.years + (after.years - before.years) * fraction, @verdict_year)
}

// What the clock reads.
pub fn Film.years_at(self, seconds: F64) -> Int { @exact_year_at(seconds).round().to_int_clamped() }

// Where a star is drawn when this film's clock comes to this year.
pub fn Film.position_in_year(self, year: F64, star: Star) -> Vector {
  index = index_in_year(@frames, year)
  before = @frames[index].sky
  after = @frames.get(index + 1)?.sky else return before.body(star).position
  fraction = (year - before.years) / (after.years - before.years)
  before.body(star).position.toward(after.body(star).position, fraction)
}
