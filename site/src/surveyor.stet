// Runs a survey on another core, a volley at a time, so that the map fills in as the player
// watches.
import worker
import widgets/toasts
import ./game
import ./logbook
import ./mapping
import ./rules/aim { Aim }
import ./rules/dots { throw_each }
import ./rules/survey { fullest_map, plan_survey }

const volley_size = 100

pub live is_map_full = game.dots.size >= fullest_map

pub action survey() {
  skip if running

  couple = game.couple
  plan = plan_survey(game.dots, game.own_dots, mapping.zoom)
  for chunk in plan.chunks(volley_size) {
    aims: List<Aim> = copy chunk
    found = await worker.run(() => throw_each(couple, aims))
      else return toasts.show("The survey couldn't start. Check your connection.", kind: :error)

    logbook.add_survey(found)

    // Without a pause, a quick device would fill the map before anyone saw it grow.
    await sleep(60ms)
  }
}
