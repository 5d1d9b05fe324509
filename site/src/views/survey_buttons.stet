// The buttons that fill the map and empty it.
import icons { Icon }
import ../erasing
import ../game
import ../rules/survey { survey_size }
import ../surveyor

pub view SurveyButtons() {
  live is_running = surveyor.survey.running

  <div class="row end">
    if game.dots.size > game.own_dots.size {
      <button
        class="small icon ghost"
        aria-label="Clear the surveys"
        data-tip="Clear the surveys"
        on.click={erasing.clear_surveys()}
      >
        <Icon name={icons.eraser}/>
      </button>
    }
    <button
      class="small"
      data-tip="Make {survey_size.with_commas()} throws across the part of the map that's in view"
      disabled={surveyor.is_map_full}
      on.click={if @is_running { surveyor.survey.stop() } else { surveyor.survey() }}
    >
      <Icon name={if @is_running { icons.square } else { icons.telescope }}/>
      if @is_running { "Stop" } else if surveyor.is_map_full { "Map full" } else { "Survey" }
    </button>
  </div>
}
