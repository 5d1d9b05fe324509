// Every throw that has been made, kept in the browser. Each volley is a record of its own, so two
// tabs can throw at once without losing each other's dots.
import page
import storage
import ./rules/couple { Couple }
import ./rules/dots { Dot, Thrower, Volley, dots_of }

live saved = storage.records<Volley>("volleys-1")

// A throw is saved as it's made, but its ending is kept quiet while the player is watching it.
var secret_key: Text? = none

live told = @saved.all.keys()
  .filter(key => key != @secret_key)
  .filter_map(key => @saved.all.get(key))
  .sorted_by(volley => volley.number)

pub live dot_in_flight = dot_under(@secret_key)

fn dot_under(key: Text?) -> Dot? { (try @saved.all.get(try key)).dots.first() }

// The dots whose endings have been told, oldest first.
pub fn dots(couple: Couple) -> List<Dot> { dots_of(@told, couple) }

pub fn own_dots(couple: Couple) -> List<Dot> {
  dots_of(@told.filter(volley => volley.thrower is :player), couple)
}

pub fn add_throw(dot: Dot) { @secret_key = add(:player, [dot]) }

pub fn add_survey(take found: List<Dot>) { _ = add(:survey, found) }

// Removes one couple's dots: all of them, or just those that surveys made.
pub fn erase(couple: Couple, keeps_own: Bool) {
  for key, volley in copy @saved.all {
    if keeps_own and volley.thrower is :player { continue }
    if volley.dots.any(dot => dot.couple == couple) { @saved.remove(key) }
  }
}

pub fn tell_ending() { @secret_key = none }

fn add(thrower: Thrower, take new_dots: List<Dot>) -> Text {
  key = page.uuid()
  latest = @saved.all.map((_, volley) => volley.number).max() else 0
  @saved.set(key, Volley { thrower, number: latest + 1, dots: new_dots })
  key
}
