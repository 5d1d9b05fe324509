// The sky, with the clock and the verdict over it.
import ../game
import ../ghost
import ../paint/aiming { paint_aiming }
import ../paint/canvases { fresh_pen, size_of, watch_size }
import ../paint/trails { paint_film }
import ../rules/encounter { Ending, clock_years }
import ../rules/fate { fate_of }
import ../rules/wording { commentary, headline, standing_text, story }
import ../sling
import ./playback { Playback }

task paint {
  restart on size_of(:sky), game.couple, game.aim, game.seconds, game.film is none, ghost.dot

  (pen, size) = await fresh_pen(:sky) else return
  match game.film {
    some(film) => paint_film(pen, size, film, game.seconds, ghost.film)
    none => paint_aiming(pen, size, game.couple, game.aim)
  }
}

pub view Stage() {
  <div class="stage">
    <canvas
      id="sky"
      role="img"
      aria-label="The three stars"
      class.aiming={sling.can_aim}
      on.mount={watch_size(:sky)}
      on.pointerdown={sling.press(event)}
      on.pointermove={sling.move(event)}
      on.pointerup={sling.release(event)}
      on.pointercancel={sling.cancel()}
    ></canvas>
    if game.film is some(film) {
      <YearClock years={film.years_at(game.seconds)}/>
      <Playback length={film.seconds()}/>
    }
    <div class="caption" role="status">
      match game.film {
        some(film) if game.has_verdict => <Verdict ending={film.ending}/>
        some(film) => <p aria-hidden="true">{commentary(film.sky_at(game.seconds))}</p>
        none if sling.is_drawn => <p>"Let go to throw, or press Esc to think again."</p>
        none => <p>"Drag across the sky to aim the blue star, and let go to throw it."</p>
      }
    </div>
  </div>
}

view YearClock(years: Int) {
  <div class="clock">
    <p role="timer">
      "Year "
      <strong>{years.with_commas()}</strong>
      " of {clock_years.to_int_clamped().with_commas()}"
    </p>
    <div class="track"><div style.width="{F64(years) / clock_years * 100.0}%"></div></div>
    if ghost.standing is some(standing) {
      <p class="standing" class.is-told={standing is not :with_ghost}>{standing_text(standing)}</p>
    }
  </div>
}

view Verdict(ending: Ending) {
  live fate = fate_of(ending)

  <div class="verdict">
    <h2><span class="swatch" style.background-color={@fate.color}></span>{headline(@fate)}</h2>
    <p>{story(ending)}</p>
    for goal in game.goals_won_here { <span class="badge success">"Goal: {goal.title}"</span> }
    // A screen reader isn't told of changes by the clock.
    if ghost.standing is some(standing) { <span class="sr-only">{standing_text(standing)}</span> }
  </div>
}
