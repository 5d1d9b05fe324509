// The buttons that fill the map and empty it.
import icons { Icon }
import widgets/dialog
import ../game
import ../logbook
import ../rules/survey { survey_size }
import ../surveyor

action clear_surveys() {
  skip if running

  surveyor.survey.stop()
  couple = game.couple
  is_sure = await dialog.confirm(
    "Clear the surveys from this map?",
    detail: "Your own throws stay.",
    accept: "Clear",
    is_destructive: true,
  )
  if is_sure { logbook.erase(couple, keeps_own: true) }
}

pub view SurveyButtons() {
  live is_running = surveyor.survey.running

  <div class="row end">
    if game.dots.size > game.own_dots.size {
      <button
        class="small icon ghost"
        aria-label="Clear the surveys"
        data-tip="Clear the surveys"
        on.click={clear_surveys()}
      >
        <Icon name={icons.eraser}/>
      </button>
    }
    <button
      class="small"
      data-tip="Make {survey_size.with_commas()} throws across the part of the map that's in view"
      disabled={surveyor.is_map_full}
      on.click={if @is_running { surveyor.survey.stop() } else { surveyor.survey() }}
    >
      <Icon name={if @is_running { icons.square } else { icons.telescope }}/>
      if @is_running { "Stop" } else if surveyor.is_map_full { "Map full" } else { "Survey" }
    </button>
  </div>
}
