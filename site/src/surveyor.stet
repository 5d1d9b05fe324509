// Runs a survey on another core, a volley at a time, so that the map fills in as the player
// watches.
import worker
import widgets/toasts
import ./game
import ./logbook
import ./mapping
import ./rules/aim { Aim }
import ./rules/couple { Couple }
import ./rules/dots { Dot, throw_each }
import ./rules/survey { fullest_map, plan_survey }

const volley_size = 100

pub live is_map_full = game.dots.size >= fullest_map

pub action survey() {
  skip if running

  claim throw_plan.calls.size <= 1
  claim before throw_plan(thrown_at, _) { thrown_at == old game.couple }

  // A plan goes by the dots that the map has, so it's never made from just some of them.
  claim before plan_survey(_, _, _) { logbook.wait_until_loaded returned _ }

  couple = game.couple
  await logbook.wait_until_loaded()
  await throw_plan(couple, plan_survey(game.dots, game.own_dots, mapping.zoom))
}

fn throw_plan(couple: Couple, plan: List<Aim>) {
  // Each volley takes up the plan where the last one left off, so no aim is thrown twice or
  // skipped.
  claim before throw_volley(thrown_at, aims) {
    done = throw_volley.calls.size * volley_size
    thrown_at == couple
      and done < plan.size
      and aims == plan[done..min(done + volley_size, plan.size)]
  }

  claim if succeeds and throw_volley never returned false {
    throw_volley.calls.size == plan.size.ceil_div(volley_size)
  }

  for chunk in plan.chunks(volley_size) {
    if not await throw_volley(couple, copy chunk) {
      return toasts.show("The survey couldn't start. Check your connection.", kind: :error)
    }

    // Without a pause, a quick device would fill the map before anyone saw it grow.
    await sleep(60ms)
  }
}

// Returns false if the other core couldn't be started.
fn throw_volley(couple: Couple, aims: List<Aim>) -> Bool {
  claim logbook.add_survey.calls.size <= 1
  claim if succeeds { result == logbook.add_survey called }
  claim if succeeds { result or throw_elsewhere returned none }
  claim before logbook.add_survey(added) {
    any throw_elsewhere(at, thrown) returned some(found) {
      at == couple and thrown == aims and identical(added, found)
    }
  }

  found = await throw_elsewhere(couple, aims) else return false
  logbook.add_survey(found)
  true
}

// No proof can see across to the other core, so a test compares what comes back with single throws.
fn throw_elsewhere(couple: Couple, aims: List<Aim>) -> List<Dot>? {
  await worker.run(() => throw_each(couple, aims))
}
