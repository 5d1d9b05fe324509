// One throw, played out from the launch until the referee or the clock ends it.
import json { Json }
import ./aim { Aim }
import ./couple { Couple }
import ./motion { step }
import ./sky { Sky }
import ./verdict { Outcome, have_parted, is_clearly_escaping, is_pair_bound, judge, orbit_size }

pub const clock_years = 3000.0

// The figures are rounded as they're shown, so that a goal is judged by what the player can read.
pub data Ending {
  outcome: Outcome,
  years: Int,
  orbit_size: F64? = none,  // The size of the pair's orbit in AU, if there's a pair.
}

pub Ending is Json

// Only this file can make one, so every Encounter on the page keeps these rules.
pub type Encounter {
  pub readonly earlier: List<Sky>,  // The sky at the launch and after each step, except the last.
  pub readonly last: Sky,
  pub readonly outcome: Outcome,
}
  // A pair is declared only when its stars are bound and the third is clearly escaping.
  claim if @outcome is :pair(leaver) {
    is_pair_bound(@last, leaver) and is_clearly_escaping(@last, leaver)
  }
  claim if @outcome is :scattered {
    have_parted(@last, :red) and have_parted(@last, :gold) and have_parted(@last, :blue)
  }
  // An encounter is undecided if it outlasts the clock, and only then.
  claim (@outcome is :undecided) == not (@last.years <= clock_years)
  // It ends at the first step that it can.
  claim every sky in @earlier { sky.years <= clock_years and judge(sky) is :undecided }

pub fn Encounter.new(couple: Couple, aim: Aim) -> Encounter {
  var sky = couple.launch(aim), earlier = List<Sky>()
  energy = sky.energy()
  while sky.years <= clock_years {
    outcome = judge(sky)
    if outcome is not :undecided { return Encounter { earlier, last: sky, outcome } }
    earlier.push(sky)
    sky = step(sky, energy)
  }

  Encounter { earlier, last: sky, outcome: :undecided }
}

pub fn Encounter.ending(self) -> Ending {
  claim result.outcome == @outcome

  Ending {
    outcome: @outcome,
    years: min(@last.years, clock_years).round().to_int_clamped(),
    orbit_size: if @outcome is :pair(leaver) {
      orbit_size(@last, leaver).round_to(1)
    } else {
      none
    },
  }
}

// Surveys spend their time here, so it runs as Wasm, which gives the same answers much sooner.
export fn endings_of(couple: Couple, aims: [Aim]) -> List<Ending> {
  aims.map(aim => Encounter(couple, aim).ending())
}
