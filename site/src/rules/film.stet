// An encounter as it's shown. The whole of it is worked out first, so the frame rate, pauses and
// rewinding can't change what happens.
import ./camera { CameraPath, meeting_spread, shot_seconds }
import ./encounter { Encounter, Ending, clock_years }
import ./frames { Frame, index_at_second, index_in_year }
import ./motion { step }
import ./sky { Sky, Star }
import ./vector { Vector }

pub type Film {
  pub readonly frames: List<Frame>,
  pub readonly ending: Ending,
  pub readonly verdict_seconds: F64,  // After this the stars fly on a little, to say goodbye.
  pub readonly verdict_year: F64,     // Unlike the ending's years, it isn't rounded.
  pub readonly camera_path: CameraPath,
}
  claim @frames.size > 0

const steps_per_second = 40.0

pub fn Film.new(encounter: Encounter) -> Film {
  spec verdict = encounter.earlier.size

  // It shows every step of the encounter, in order, starting at once.
  claim result.frames.size > verdict and result.frames[0].seconds == 0.0
  claim every i in 0..verdict { identical(result.frames[i].sky, encounter.earlier[i]) }

  // The verdict is the encounter's, and comes as its last step is shown.
  claim identical(result.frames[verdict], Frame {
    seconds: result.verdict_seconds,
    sky: encounter.last,
  })

  claim identical(result.ending, encounter.ending())
  claim identical(result.verdict_year, min(encounter.last.years, 3000.0))

  // An undecided film stops there. In any other, the stars fly on under the same gravity.
  claim (result.frames.size == verdict + 1) == (encounter.outcome is :undecided)
  claim every i in verdict + 1..result.frames.size {
    identical(result.frames[i].sky, step(result.frames[i - 1].sky, encounter.last.energy()))
  }

  var frames = List<Frame>()
  for sky in encounter.earlier { add_frame(edit frames, sky) }
  add_frame(edit frames, encounter.last)
  verdict_seconds = frames[frames.size - 1].seconds
  if encounter.outcome is not :undecided { add_goodbye(edit frames, encounter.last) }

  verdict_year = min(encounter.last.years, clock_years)
  camera_path = CameraPath(frames)
  Film { frames, ending: encounter.ending(), verdict_seconds, verdict_year, camera_path }
}

fn add_frame(edit frames: List<Frame>, sky: Sky) {
  seconds = if frames.last() is some(last) { last.seconds + pause_after(last, sky) } else { 0.0 }
  frames.push(Frame { seconds, sky })
}

// Steps are short while stars are close, so giving each some time of its own slows the close
// passes down. The film hurries while a star is far out, and as it grows long.
fn pause_after(frame: Frame, next: Sky) -> F64 {
  weight = 0.6 + min(next.years - frame.sky.years, 1.0) * 1.3
  hurry = max(1.0, next.spread() / 60.0).powi(2) * (1.0 + frame.seconds / 15.0)
  max(weight / (steps_per_second * hurry), least_pause(frame.sky, next))
}

// The camera looks a few shots ahead and behind. So however the film hurries, the stars take a
// whole shot to get twice as far apart or twice as near, and a meeting never shares one with a far
// flight.
fn least_pause(sky: Sky, next: Sky) -> F64 {
  growth = max(next.spread(), meeting_spread) / max(sky.spread(), meeting_spread)
  growth.log2().abs() * shot_seconds
}

// The goodbye always lasts two seconds, and slows to a stop.
fn add_goodbye(edit frames: List<Frame>, last: Sky) {
  proved require frames.size > 0 and identical(frames[frames.size - 1].sky, last)
  claim frames.size > (old frames).size
  claim every i in 0..(old frames).size { identical(frames[i], (old frames)[i]) }
  claim every i in (old frames).size..frames.size {
    identical(frames[i].sky, step(frames[i - 1].sky, last.energy()))
  }

  var skies: List<Sky> = [step(last, last.energy())]
  while skies.size < 300 and skies[skies.size - 1].spread() < 1.7 * last.spread() {
    invariant every i in 1..skies.size { identical(skies[i], step(skies[i - 1], last.energy())) }

    skies.push(step(skies[skies.size - 1], last.energy()))
  }

  start = frames[frames.size - 1].seconds
  for i, sky in skies {
    invariant frames.size == (old frames).size + i
    invariant every k in (old frames).size..frames.size {
      identical(frames[k].sky, skies[k - (old frames).size])
    }

    left = 1.0 - F64(i + 1) / F64(skies.size)
    frames.push(Frame { seconds: start + 2.0 * (1.0 - left.sqrt()), sky })
  }
}

pub fn Film.seconds(self) -> F64 { @frames[@frames.size - 1].seconds }

// The latest step that has been reached by this time.
pub fn Film.sky_at(self, seconds: F64) -> Sky {
  // Orbits are worked out from a sky, so a film gives out only ones that the stars really reached.
  claim identical(result, @frames[index_at_second(@frames, seconds)].sky)

  @frames[index_at_second(@frames, seconds)].sky
}

// The steps before and after this time, and how far it is from one to the other.
fn Film.steps_around(self, seconds: F64) -> (Sky, Sky, F64) {
  index = index_at_second(@frames, seconds)
  before = @frames[index]
  after = @frames.get(index + 1) else return (before.sky, before.sky, 0.0)
  (before.sky, after.sky, (seconds - before.seconds) / (after.seconds - before.seconds))
}

// Where a star is drawn. It glides from each step to the next.
pub fn Film.position_at_second(self, seconds: F64, star: Star) -> Vector {
  (before, after, fraction) = @steps_around(seconds)
  before.body(star).position.toward(after.body(star).position, fraction)
}

// The year on the clock, with its fraction. It stops at the verdict.
pub fn Film.exact_year_at(self, seconds: F64) -> F64 {
  (before, after, fraction) = @steps_around(seconds)
  min(before.years + (after.years - before.years) * fraction, @verdict_year)
}

// What the clock reads.
pub fn Film.years_at(self, seconds: F64) -> Int { @exact_year_at(seconds).round().to_int_clamped() }

// Where a star is drawn when this film's clock comes to this year.
pub fn Film.position_in_year(self, year: F64, star: Star) -> Vector {
  index = index_in_year(@frames, year)
  before = @frames[index].sky
  after = @frames.get(index + 1)?.sky else return before.body(star).position
  fraction = (year - before.years) / (after.years - before.years)
  before.body(star).position.toward(after.body(star).position, fraction)
}
