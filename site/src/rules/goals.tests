import extra/zoomable/zoom { Zoom }
import ./aim { Aim }
import ./couple { Couple }
import ./dots { throw_each }
import ./helpers { saved_dot }
import ./survey { plan_survey }
import ./verdict { Outcome }

fn dot_with(
  outcome: Outcome,
  orbit_size: F64 = 10.0,
  years: Int = 40,
  angle: Int = 0,
  speed: Int = 5000,
) -> Dot {
  saved_dot(:twins, Aim { angle, speed }, Ending { outcome, years, orbit_size })
}

fn goals_won_by(throws: [Dot]) -> List<Goal> {
  Goal.all.filter(goal => goal.winner(throws) is not none)
}

test "each goal is met just as its words say" {
  expect goals_won_by([]) == []
  expect goals_won_by([dot_with(:pair(:gold), orbit_size: 3.0, years: 499)]) == [:steal_red]
  expect goals_won_by([dot_with(:pair(:red), orbit_size: 30.0, years: 500)])
    == [:steal_gold, :slow_burn]
  expect goals_won_by([dot_with(:pair(:blue), orbit_size: 5.0)]) == [:tighten]
  expect goals_won_by([dot_with(:pair(:blue), orbit_size: 5.1, years: 900)]) == []
  expect goals_won_by([dot_with(:pair(:blue), orbit_size: 24.9)]) == []
  expect goals_won_by([dot_with(:pair(:blue), orbit_size: 25.0)]) == [:loosen]
  expect goals_won_by([dot_with(:scattered, years: 900)]) == [:scatter]
  expect goals_won_by([dot_with(:undecided, years: 3000)]) == [:last_dance]
}

test "a butterfly takes two neighboring aims, from which different stars leave" {
  first = dot_with(:pair(:blue))
  second = dot_with(:pair(:red), angle: -1)
  expect Goal.butterfly.winner([first, second]) == second
  for other in [
    dot_with(:pair(:red), angle: 2),
    dot_with(:pair(:red), speed: 4998),
    dot_with(:pair(:blue), angle: 1),
    dot_with(:undecided, angle: 1),
  ] {
    expect Goal.butterfly.winner([first, other, first]) is none
  }
}

test "every goal can be met with every couple" {
  set_time_limit(120s)
  couple = each(Couple.twins, Couple.uneven, Couple.oval)
  dots = throw_each(couple, plan_survey([], [], Zoom()))
  nudged = dots
    .filter(dot => dot.ending.years > 500)
    .map(dot => Aim { ..dot.aim, angle: dot.aim.angle + 1 })
  expect goals_won_by(dots + throw_each(couple, nudged[..40])) == Goal.all
}
