// Each couple's ghost, which is a dot whose dance is shown beside that couple's other films.
import storage
import ./game
import ./logbook
import ./rules/aim { Aim }
import ./rules/couple { Couple }
import ./rules/dots { Dot }
import ./rules/duet { Duet }
import ./rules/film { Film }

// A ghost's aim is kept under its couple's name, so a couple can't have two.
live pins = storage.records<Aim>("ghosts-1")

pub live dot = ghost_of(game.couple)
pub live film = @dot.map(pinned => Frozen.of(Film(pinned.replay())))

live duet = duet_on_stage()
pub live standing = @duet.map(both => both.standing_at(game.seconds))

// Another tab may have erased the dot of the film that's on show.
pub live can_pin = game.has_verdict and logbook.dot_at(game.couple, game.aim) is not none

fn ghost_of(couple: Couple) -> Dot? {
  // It's the dot at the aim that was pinned, on that couple's own map.
  claim identical(result, match @pins.all.get(couple.name) {
    some(aim) => logbook.dot_at(couple, aim)
    none => none
  })

  logbook.dot_at(couple, try @pins.all.get(couple.name))
}

fn duet_on_stage() -> Duet? { Duet(try game.film, try @film) }

pub fn pin() {
  claim save_pin called == old @can_pin
  claim before save_pin(couple, aim) { couple == old game.couple and aim == old game.aim }

  // It doesn't move the film, or touch a dot.
  claim game.show never called and game.seek never called and game.play_or_pause never called
  claim logbook.save never called and logbook.forget never called

  if @can_pin { save_pin(game.couple, game.aim) }
}

// A ghost has to be a dot, so a map that has none at this aim gets one. It's saved as a survey's,
// since the visitor didn't throw it.
pub fn pin_from_link(couple: Couple, aim: Aim) {
  // It pins this aim for this couple, and touches no other pin.
  claim if succeeds { save_pin.calls.size == 1 }
  claim before save_pin(for_couple, at_aim) { for_couple == couple and at_aim == aim }
  claim forget_pin never called

  // It adds that throw's one dot just if there's none, going by all that was saved.
  claim before logbook.dot_at(_, _) { logbook.wait_until_loaded returned _ }
  claim logbook.save.calls.size <= 1 and logbook.forget never called
  claim if succeeds {
    logbook.save called or logbook.dot_at(couple, aim) returned some(_)
  }

  claim before logbook.save(_, volley) {
    logbook.dot_at(couple, aim) returned none and identical(volley.dots, [Dot.thrown(couple, aim)])
  }

  // The pin doesn't wait, or it could replace one that the visitor has made since.
  save_pin(couple, aim)
  await logbook.wait_until_loaded()
  if logbook.dot_at(couple, aim) is none { logbook.add_survey([Dot.thrown(couple, aim)]) }
}

pub fn unpin() {
  claim forget_pin.calls.size == 1
  claim before forget_pin(couple) { couple == old game.couple }

  // It doesn't move the film, or touch a dot.
  claim game.show never called and game.seek never called and game.play_or_pause never called
  claim logbook.save never called and logbook.forget never called

  forget_pin(game.couple)
}

// A pin that outlasted its dot would bring the ghost back with the next throw at that aim.
pub action unpin_if_cleared(couple: Couple) {
  queue if running

  // It goes by all that was saved, and drops that couple's pin just if it has no dot.
  claim before ghost_of(_) { logbook.wait_until_loaded returned _ }
  claim before forget_pin(dropped) { dropped == couple and ghost_of(couple) returned none }
  claim after ghost_of(_) returned none { forget_pin called }

  await logbook.wait_until_loaded()
  await until not @pins.is_loading
  if ghost_of(couple) is none { forget_pin(couple) }
}

// A claim can't name storage's own calls, so they go through here.
fn save_pin(couple: Couple, aim: Aim) { @pins.set(couple.name, aim) }
fn forget_pin(couple: Couple) { @pins.remove(couple.name) }
