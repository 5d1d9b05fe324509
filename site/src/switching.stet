// Changing from one couple to another. The aim stays, and the survey and the zoom don't.
import ./game
import ./mapping
import ./rules/couple { Couple }
import ./surveyor

pub fn switch_to(couple: Couple) {
  if couple == game.couple { return }
  surveyor.survey.stop()
  game.set_couple(couple)
  mapping.show_whole_map()
}
