// The player's aim, and the encounter that's on the stage.
import widgets/toasts
import ./logbook
import ./rules/aim { Aim }
import ./rules/couple { Couple }
import ./rules/dots { Dot }
import ./rules/encounter { Ending }
import ./rules/fields { Field, Fields, read_number }
import ./rules/goals { Goal }
import ./rules/scene { Scene }
import ./scrolling

// The first aim leads to a good long tangle, which ends with the gold star stolen.
var scene = Scene.aiming(:twins, Aim { angle: -14_000, speed: 2500 })

pub live couple = @scene.couple
pub live aim = @scene.aim
pub live film = @scene.film

pub var fields = Fields()

pub var seconds = 0.0
pub var is_playing = false
pub var is_fast = false

pub live has_verdict = @film is some(shown) and @seconds >= shown.verdict_seconds

pub live dots = logbook.dots(@couple)
pub live own_dots = logbook.own_dots(@couple)
pub live throw_count = @dots.size + if logbook.dancing_dot is none { 0 } else { 1 }
pub live winners = Map.of(Goal.all, goal => (goal, goal.winner(@own_dots)))
pub live goals_won_here = Goal.all.filter(goal => @winners[goal]?.aim == @aim)

pub fn set_aim(new_aim: Aim) {
  claim @scene.couple == old @scene.couple and @scene.aim == new_aim

  @fields = Fields()
  show(Scene.aiming(@couple, new_aim))
}

// The aim follows a number as it's typed.
pub fn type_in(field: Field, text: Str) {
  @fields.enter(field, text)
  amount = read_number(text) else return
  show(Scene.aiming(@couple, field.adjusted(@aim, amount)))
}

pub fn leave_field(field: Field) { @fields.finish(field) }

pub fn set_couple(new_couple: Couple) { show(Scene.aiming(new_couple, @aim)) }

// A throw stops dancing when the player moves on, but not when its film starts again.
fn show(take next: Scene) {
  if next.film is none or next.couple != @couple or next.aim != @aim { logbook.stop_dancing() }
  @is_playing = next.film is not none
  @seconds = 0.0
  @scene = next
}

pub fn throw_from_fields() {
  // It throws if both fields hold numbers, and only then, and the dot is at those numbers.
  claim throw.calls.size == if (old @fields).aim(old @scene.aim) is none { 0 } else { 1 }
  claim before logbook.add_throw(added) { (old @fields).aim(old @scene.aim) == added.aim }

  if @fields.aim(@aim) is some(typed) {
    set_aim(typed)
    throw()
  } else {
    for field in Field.all { @fields.finish(field) }
  }
}

// The dot is added now, so that it's there however the film is interrupted.
pub fn throw() {
  claim logbook.add_throw.calls.size == 1 and replay.calls.size == 1

  // The dot is the one for the couple and aim on show, and it's that dot's film which is played.
  claim before logbook.add_throw(added) {
    identical(added, Dot.thrown(old @scene.couple, old @scene.aim)) and replay(added) returned _
  }

  dot = Dot.thrown(@couple, @aim)
  replay(dot)
  logbook.add_throw(dot)
}

pub fn replay(dot: Dot) {
  claim logbook.add_throw never called
  claim @scene.couple == dot.couple and @scene.aim == dot.aim
  claim @scene.film is not none and @seconds == 0.0 and @is_playing

  scrolling.bring_into_view("sky")  // On a phone, the dot that was chosen may be far below it.
  @fields = Fields()
  show(Scene.replaying(dot))
}

task play {
  run while @is_playing

  var last_frame = await Window.next_frame()
  loop {
    now = await Window.next_frame()

    // A hidden tab gets no frames, so a long gap counts as a short one.
    passed = min(now - last_frame, 250.0) / 1000.0
    seek(@seconds + passed * if @is_fast { 4.0 } else { 1.0 })
    last_frame = now
  }
}

pub fn seek(to: F64) {
  // Dots are corrected just when a film comes to its verdict, and to that film's ending.
  claim correct_dots called
    == ((old @scene.film) is some(playing)
      and not (old @has_verdict)
      and to.clamp(0.0, playing.seconds()) >= playing.verdict_seconds)

  claim before correct_dots(of_couple, at_aim, ending) {
    of_couple == @scene.couple
      and at_aim == @scene.aim
      and @scene.film is some(playing)
      and identical(ending, playing.ending)
  }

  shown = @film else return
  had_verdict = @has_verdict
  @seconds = to.clamp(0.0, shown.seconds())
  if @seconds == shown.seconds() { @is_playing = false }
  if @has_verdict and not had_verdict {
    logbook.stop_dancing()
    correct_dots(@couple, @aim, shown.ending)
  }
}

// A dot that was saved under an earlier referee may disagree with its film.
action correct_dots(of_couple: Couple, at_aim: Aim, ending: Ending) {
  queue if running

  claim before logbook.correct(given_couple, given_aim, given_ending) {
    given_couple == of_couple
      and given_aim == at_aim
      and identical(given_ending, ending)
      and logbook.wait_until_loaded returned _
  }

  await logbook.wait_until_loaded()
  if logbook.correct(of_couple, at_aim, ending) {
    toasts.show("A saved dot had an outdated ending, and has been corrected.")
  }
}

// At the end of a film, this plays it again.
pub fn play_or_pause() {
  length = @film?.seconds() else return
  if @seconds == length { @seconds = 0.0 }
  @is_playing = not @is_playing
}

pub fn skip_to_end() { seek(F64.max_value()) }

pub fn toggle_fast() { @is_fast = not @is_fast }

// This sets no aim, so what's been typed stays.
pub fn aim_again() { show(Scene.aiming(@couple, @aim)) }
