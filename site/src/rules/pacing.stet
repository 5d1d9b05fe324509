// How many seconds into a film each step of its encounter is shown.
import ./camera { meeting_spread, shot_seconds }
import ./encounter { Encounter }
import ./frames { Frame }
import ./motion { step }
import ./sky { Sky }

// With no hurry, a second of film has room for steps that weigh this much in all.
const weight_per_second = 40.0

// A step has some weight of its own, and more for the years that it covers, up to a limit.
const weight_per_step = 0.6
const weight_per_year = 1.3
const most_weighed_years = 1.0

// The film hurries while the stars are over this many AU apart. It also hurries as it grows long,
// and goes twice as fast by this many seconds in.
const hurrying_spread = 60.0
const hurrying_seconds = 15.0

// The goodbye always takes this long. It shows the stars getting this many times as far apart,
// unless that takes too many steps.
const goodbye_seconds = 2.0
const goodbye_growth = 1.7
const most_goodbye_steps = 300

// A frame for each step, and then a goodbye if there's an ending. Film.new has the claims.
pub fn paced_frames(encounter: Encounter) -> List<Frame> {
  var frames = List<Frame>()
  for sky in encounter.earlier { add_frame(edit frames, sky) }
  add_frame(edit frames, encounter.last)
  if encounter.outcome is not :undecided { add_goodbye(edit frames, encounter.last) }
  frames
}

fn add_frame(edit frames: List<Frame>, sky: Sky) {
  seconds = if frames.last() is some(last) { last.seconds + pause_after(last, sky) } else { 0.0 }
  frames.push(Frame { seconds, sky })
}

// Steps are short while stars are close, so giving each some time of its own slows the close
// passes down.
fn pause_after(frame: Frame, next: Sky) -> F64 {
  weight = weight_per_step + min(next.years - frame.sky.years, most_weighed_years) * weight_per_year
  hurry_for_distance = max(1.0, next.spread() / hurrying_spread).powi(2)
  hurry_for_length = 1.0 + frame.seconds / hurrying_seconds
  hurry = hurry_for_distance * hurry_for_length
  max(weight / (weight_per_second * hurry), least_pause(frame.sky, next))
}

// The camera looks a few shots ahead and behind. So however the film hurries, the stars take a
// whole shot to get twice as far apart or twice as near, and a meeting never shares one with a far
// flight.
fn least_pause(sky: Sky, next: Sky) -> F64 {
  growth = max(next.spread(), meeting_spread) / max(sky.spread(), meeting_spread)
  growth.log2().abs() * shot_seconds
}

// The stars fly on after the verdict, and slow to a stop.
fn add_goodbye(edit frames: List<Frame>, last: Sky) {
  proved require frames.size > 0 and identical(frames[frames.size - 1].sky, last)
  claim frames.size > (old frames).size
  claim every i in 0..(old frames).size { identical(frames[i], (old frames)[i]) }
  claim every i in (old frames).size..frames.size {
    identical(frames[i].sky, step(frames[i - 1].sky, last.energy()))
  }

  final_spread = goodbye_growth * last.spread()
  var skies: List<Sky> = [step(last, last.energy())]
  while skies.size < most_goodbye_steps and skies[skies.size - 1].spread() < final_spread {
    invariant every i in 1..skies.size { identical(skies[i], step(skies[i - 1], last.energy())) }

    skies.push(step(skies[skies.size - 1], last.energy()))
  }

  start = frames[frames.size - 1].seconds
  for i, sky in skies {
    invariant frames.size == (old frames).size + i
    invariant every k in (old frames).size..frames.size {
      identical(frames[k].sky, skies[k - (old frames).size])
    }

    left = 1.0 - F64(i + 1) / F64(skies.size)
    frames.push(Frame { seconds: start + goodbye_seconds * (1.0 - left.sqrt()), sky })
  }
}
