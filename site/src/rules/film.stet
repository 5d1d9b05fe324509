// An encounter as it's shown. The whole of it is worked out first, so the frame rate, pauses and
// rewinding can't change what happens.
import ./camera { Region, aiming_region }
import ./encounter { Encounter, Ending, clock_years }
import ./frames { Frame, index_at_second, index_in_year }
import ./motion { step }
import ./sky { Sky, Star }
import ./vector { Vector }

pub type Film {
  pub readonly frames: List<Frame>,
  pub readonly ending: Ending,
  pub readonly verdict_seconds: F64,  // After this the stars fly on a little, to say goodbye.
  pub readonly verdict_year: F64,  // Unlike the ending's years, it isn't rounded.
  shots: List<Region> = [],  // What the camera looks at, for each `shot_seconds` of the film.
  whole_dance: Region = aiming_region,
  closing_seconds: F64 = longest_closing,  // How long the camera takes to pull back to that.
}
  claim @frames.size > 0

const steps_per_second = 40.0
const shot_seconds = 0.6
const closest_view = 16.0
const longest_closing = 1.8

// The stars are meeting while they're all within this many AU of each other. The camera stays near
// for that until this year, which leaves an undecided film the time to pull back.
const meeting_spread = 30.0
const last_close_year = 2900.0

pub fn Film.new(encounter: Encounter) -> Film {
  spec verdict = encounter.earlier.size

  // It shows every step of the encounter, in order, starting at once.
  claim result.frames.size > verdict and result.frames[0].seconds == 0.0
  claim every i in 0..verdict { identical(result.frames[i].sky, encounter.earlier[i]) }

  // The verdict is the encounter's, and comes as its last step is shown.
  claim identical(result.frames[verdict], Frame {
    seconds: result.verdict_seconds,
    sky: encounter.last,
  })

  claim identical(result.ending, encounter.ending())
  claim identical(result.verdict_year, min(encounter.last.years, 3000.0))

  // An undecided film stops there. In any other, the stars fly on under the same gravity.
  claim (result.frames.size == verdict + 1) == (encounter.outcome is :undecided)
  claim every i in verdict + 1..result.frames.size {
    identical(result.frames[i].sky, step(result.frames[i - 1].sky, encounter.last.energy()))
  }

  var frames = List<Frame>()
  for sky in encounter.earlier { add_frame(edit frames, sky) }
  add_frame(edit frames, encounter.last)
  verdict_seconds = frames[frames.size - 1].seconds
  if encounter.outcome is not :undecided { add_goodbye(edit frames, encounter.last) }

  verdict_year = min(encounter.last.years, clock_years)
  var film = Film { frames, ending: encounter.ending(), verdict_seconds, verdict_year }
  shot_count = (film.seconds() / shot_seconds).to_int_clamped(low: 0) + 3
  film.shots = List.filled_by(shot_count, i => {
    film.region_between(F64(i - 2) * shot_seconds, F64(i + 1) * shot_seconds)
  })

  film.whole_dance = film.region_between(0.0, film.seconds())
  film.closing_seconds = min(longest_closing, film.seconds() - film.last_meeting_seconds())
  film
}

fn add_frame(edit frames: List<Frame>, sky: Sky) {
  seconds = if frames.last() is some(last) { last.seconds + pause_after(last, sky) } else { 0.0 }
  frames.push(Frame { seconds, sky })
}

// Steps are short while stars are close, so giving each some time of its own slows the close
// passes down. The film hurries while a star is far out, and as it grows long.
fn pause_after(frame: Frame, next: Sky) -> F64 {
  weight = 0.6 + min(next.years - frame.sky.years, 1.0) * 1.3
  hurry = max(1.0, spread(next) / 60.0).powi(2) * (1.0 + frame.seconds / 15.0)
  max(weight / (steps_per_second * hurry), least_pause(frame.sky, next))
}

// The camera looks a few shots ahead and behind. So however the film hurries, the stars take a
// whole shot to get twice as far apart or twice as near, and a meeting never shares one with a far
// flight.
fn least_pause(sky: Sky, next: Sky) -> F64 {
  growth = max(spread(next), meeting_spread) / max(spread(sky), meeting_spread)
  growth.log2().abs() * shot_seconds
}

fn spread(sky: Sky) -> F64 {
  (red, gold, blue) = (sky.red.position, sky.gold.position, sky.blue.position)
  max((red - gold).length(), max((gold - blue).length(), (blue - red).length()))
}

// The goodbye always lasts two seconds, and slows to a stop.
fn add_goodbye(edit frames: List<Frame>, last: Sky) {
  proved require frames.size > 0 and identical(frames[frames.size - 1].sky, last)
  claim frames.size > (old frames).size
  claim every i in 0..(old frames).size { identical(frames[i], (old frames)[i]) }
  claim every i in (old frames).size..frames.size {
    identical(frames[i].sky, step(frames[i - 1].sky, last.energy()))
  }

  var skies: List<Sky> = [step(last, last.energy())]
  while skies.size < 300 and spread(skies[skies.size - 1]) < 1.7 * spread(last) {
    invariant every i in 1..skies.size { identical(skies[i], step(skies[i - 1], last.energy())) }

    skies.push(step(skies[skies.size - 1], last.energy()))
  }

  start = frames[frames.size - 1].seconds
  for i, sky in skies {
    invariant frames.size == (old frames).size + i
    invariant every k in (old frames).size..frames.size {
      identical(frames[k].sky, skies[k - (old frames).size])
    }

    left = 1.0 - F64(i + 1) / F64(skies.size)
    frames.push(Frame { seconds: start + 2.0 * (1.0 - left.sqrt()), sky })
  }
}

pub fn Film.seconds(self) -> F64 { @frames[@frames.size - 1].seconds }

// The latest step that has been reached by this time.
pub fn Film.sky_at(self, seconds: F64) -> Sky {
  // Orbits are worked out from a sky, so a film gives out only ones that the stars really reached.
  claim identical(result, @frames[index_at_second(@frames, seconds)].sky)

  @frames[index_at_second(@frames, seconds)].sky
}

// The steps before and after this time, and how far it is from one to the other.
fn Film.steps_around(self, seconds: F64) -> (Sky, Sky, F64) {
  index = index_at_second(@frames, seconds)
  before = @frames[index]
  after = @frames.get(index + 1) else return (before.sky, before.sky, 0.0)
  (before.sky, after.sky, (seconds - before.seconds) / (after.seconds - before.seconds))
}

// Where a star is drawn. It glides from each step to the next.
pub fn Film.position_at_second(self, seconds: F64, star: Star) -> Vector {
  (before, after, fraction) = @steps_around(seconds)
  before.body(star).position.toward(after.body(star).position, fraction)
}

// The year on the clock, with its fraction. It stops at the verdict.
pub fn Film.exact_year_at(self, seconds: F64) -> F64 {
  (before, after, fraction) = @steps_around(seconds)
  min(before.years + (after.years - before.years) * fraction, @verdict_year)
}

// What the clock reads.
pub fn Film.years_at(self, seconds: F64) -> Int { @exact_year_at(seconds).round().to_int_clamped() }

// Where a star is drawn when this film's clock comes to this year.
pub fn Film.position_in_year(self, year: F64, star: Star) -> Vector {
  index = index_in_year(@frames, year)
  before = @frames[index].sky
  after = @frames.get(index + 1)?.sky else return before.body(star).position
  fraction = (year - before.years) / (after.years - before.years)
  before.body(star).position.toward(after.body(star).position, fraction)
}

fn Film.region_between(self, from: F64, to: F64) -> Region {
  var region = Region.around(Vector {}, closest_view)
  for frame in @frames[
    index_at_second(@frames, from)..min(index_at_second(@frames, to) + 2, @frames.size)
  ] {
    region = region.holding(frame.sky)
  }

  region
}

fn Film.last_meeting_seconds(self) -> F64 {
  meeting = @frames.last_where(
    frame => frame.sky.years <= last_close_year and spread(frame.sky) <= meeting_spread
  )
  meeting?.seconds else 0.0
}

// The camera glides along a spline through three shots, each of which holds the stars at this time.
// It sets out from the aiming view, and at the end pulls back to show every trail.
pub fn Film.region_at(self, seconds: F64) -> Region {
  index = (seconds / shot_seconds).to_int_clamped(0, @shots.size - 3)
  fraction = seconds / shot_seconds - F64(index)
  entering = @shots[index].toward(@shots[index + 1], 0.5 + fraction / 2.0)
  leaving = @shots[index + 1].toward(@shots[index + 2], fraction / 2.0)
  following = aiming_region.toward(entering.toward(leaving, fraction), ease(seconds / 1.2))
  following.toward(@whole_dance, ease(1.0 - (@seconds() - seconds) / @closing_seconds))
}

// Rises smoothly from 0 to 1.
fn ease(progress: F64) -> F64 {
  x = progress.clamp(0.0, 1.0)
  x * x * (3.0 - 2.0 * x)
}
