// The two ways that dots leave a map. Each asks first, and touches only the couple that's on show.
import widgets/dialog
import ./game
import ./ghost
import ./logbook
import ./surveyor

pub action clear_surveys() {
  skip if running

  await erase(
    "Clear the surveys from this map?",
    "Your own throws and goals stay.",
    keeps_own: true,
  )
}

pub action start_over() {
  skip if running

  await erase(
    "Start over with this couple?",
    "All of its dots and goals will go.",
    keeps_own: false,
  )
}

fn erase(question: Str, detail: Str, keeps_own: Bool = true) {
  couple = game.couple
  if not await dialog.confirm(question, detail: detail, accept: "Clear", is_destructive: true) {
    return
  }

  surveyor.survey.stop()
  game.aim_again()
  logbook.erase(couple, keeps_own)
  ghost.unpin_if_cleared(couple)
}
