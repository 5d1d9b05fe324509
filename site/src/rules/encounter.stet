// One throw, played out from the launch until the referee or the clock ends it.
import json { Json }
import ./aim { Aim }
import ./couple { Couple }
import ./motion { step }
import ./sky { Sky }
import ./verdict {
  Outcome, have_parted, is_clearly_escaping, is_pair_bound, is_swinging_close, judge, orbit_size,
}

pub const clock_years = 3000.0

// In the middle of a near collision, the steps' tiny errors are magnified for a moment, and a pair
// can seem several times tighter than it is. So while a pair is swinging close, the referee rules
// only if the sky's energy is this near to what it was at the launch. A couple's own orbit has an
// energy of about 2.
const energy_slack = 0.001

// The figures are rounded as they're shown, so that a goal is judged by what the player can read.
pub data Ending {
  outcome: Outcome,
  years: Int,
  orbit_size: F64? = none,  // The size of the pair's orbit in AU, if there's a pair.
}

pub Ending is Json

// Only this file can make one, so every Encounter on the page keeps these rules.
pub type Encounter {
  pub readonly couple: Couple,
  pub readonly aim: Aim,
  pub readonly earlier: List<Sky>,  // The sky at the launch and after each step, except the last.
  pub readonly last: Sky,
  pub readonly outcome: Outcome,
}
  // It starts at the launch, and each sky is one step on from the one before.
  claim is_path_from(@couple.launch(@aim), @earlier, @last)
  // An ending is the referee's, so all that fairness.stet proves of the referee holds for it.
  claim @outcome is :undecided or judge(@last) == @outcome
  // A pair is declared only when its stars are bound and the third is clearly escaping.
  claim if @outcome is :pair(leaver) {
    is_pair_bound(@last, leaver) and is_clearly_escaping(@last, leaver)
  }
  claim if @outcome is :scattered {
    have_parted(@last, :red) and have_parted(@last, :gold) and have_parted(@last, :blue)
  }
  // No ending is declared in a close pass that has gained or lost energy since the launch.
  claim if @outcome is not :undecided and is_close_pass(@last) {
    has_kept_energy(@couple.launch(@aim), @last)
  }
  // An encounter is undecided if it outlasts the clock, and only then.
  claim (@outcome is :undecided) == not (@last.years <= clock_years)
  // It ends at the first step that it can.
  claim every sky in @earlier {
    sky.years <= clock_years
      and (judge(sky) is :undecided or not has_kept_energy(@couple.launch(@aim), sky))
  }
  // The harm is that the referee looks away for good, and a plain ending is called undecided. So
  // one is passed over only while the pair is swinging close, which is a small part of its orbit.
  claim every sky in @earlier { judge(sky) is :undecided or is_close_pass(sky) }

// Whether the referee sees a pair, whose stars are nearer than half the size of their orbit.
spec fn is_close_pass(sky: Sky) -> Bool {
  :pair(leaver) = judge(sky) else return false
  (a, b) = sky.others(leaver)
  (b.position - a.position).length() < orbit_size(sky, leaver) / 2.0
}

spec fn has_kept_energy(launch: Sky, sky: Sky) -> Bool {
  (sky.energy() - launch.energy()).abs() <= 0.001
}

spec fn is_path_from(launch: Sky, earlier: [Sky], last: Sky) -> Bool {
  skies = earlier + [last]
  identical(skies[0], launch)
    and every i in 1..skies.size { identical(skies[i], step(skies[i - 1], launch.energy())) }
}

pub fn Encounter.new(couple: Couple, aim: Aim) -> Encounter {
  claim result.couple == couple and result.aim == aim

  var sky = couple.launch(aim), earlier = List<Sky>()
  energy = sky.energy()
  while sky.years <= clock_years {
    outcome = judge(sky)
    if outcome is not :undecided and can_be_trusted(outcome, sky, energy) {
      return Encounter { couple, aim, earlier, last: sky, outcome }
    }

    earlier.push(sky)
    sky = step(sky, energy)
  }

  Encounter { couple, aim, earlier, last: sky, outcome: :undecided }
}

// A near collision can also leave the energy a little off for good, so it may never come back.
fn can_be_trusted(outcome: Outcome, sky: Sky, energy: F64) -> Bool {
  :pair(leaver) = outcome else return true
  not is_swinging_close(sky, leaver) or (sky.energy() - energy).abs() <= energy_slack
}

pub fn Encounter.ending(self) -> Ending {
  claim result.outcome == @outcome
  claim (result.orbit_size is not none) == (@outcome is :pair(_))
  claim if @outcome is :pair(leaver) {
    identical(result.orbit_size, some(orbit_size(@last, leaver).round_to(1)))
  }

  claim if @outcome is :undecided and @last.years.is_finite() { result.years == 3000 }
  claim if 0.0 <= @last.years <= 3000.0 { (F64(result.years) - @last.years).abs() <= 0.51 }

  Ending {
    outcome: @outcome,
    years: min(@last.years, clock_years).round().to_int_clamped(),
    orbit_size: if @outcome is :pair(leaver) {
      orbit_size(@last, leaver).round_to(1)
    } else {
      none
    },
  }
}

// Surveys spend their time here, so it runs as Wasm, which gives the same answers much sooner.
export fn endings_of(couple: Couple, aims: [Aim]) -> List<Ending> {
  aims.map(aim => Encounter(couple, aim).ending())
}
