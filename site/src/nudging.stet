// Throwing one step from the film on show, which becomes the ghost.
import ./game
import ./ghost
import ./logbook
import ./rules/aim { Aim }
import ./rules/nudge { Nudge, Step }

pub var step = Step.thousandth

pub fn set_step(chosen: Step) { @step = chosen }

// Where a nudge would throw, if it can be made now.
pub fn target_of(way: Nudge) -> Aim? {
  if game.has_verdict { way.applied(game.aim, @step) } else { none }
}

pub fn nudge(way: Nudge) {
  spec target = way.applied(old game.aim, old @step)

  // At a verdict it throws once, unless that would pass a limit. Otherwise it does nothing.
  claim game.throw.calls.size == if old game.has_verdict and target is not none { 1 } else { 0 }
  claim ghost.pin called == game.throw called

  // The dot is one step from the film's aim, and it's that film which is pinned.
  claim before logbook.add_throw(added) { target == added.aim }
  claim before ghost.pin() { game.set_aim never called }

  next = target_of(way) else return
  ghost.pin()
  game.set_aim(next)
  game.throw()
}
