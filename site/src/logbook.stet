// Every throw that has been made, kept in the browser. Each volley is a record of its own, so two
// tabs can throw at once without losing each other's dots.
import page
import storage
import ./rules/aim { Aim }
import ./rules/couple { Couple }
import ./rules/dots { Dot, Thrower, Volley, copies, dots_of }
import ./rules/encounter { Ending }
import ./rules/shelf
import ./rules/shelf {
  all_but_dancing, has_dot_at, is_erased, is_saved, next_volley, own_volleys, times_listed,
}

live saved = storage.records<Volley>("volleys-1")

// A throw is saved as it's made. It's then *dancing* until its verdict, or until the player moves
// on, and is kept out of the lists so that nothing gives its ending away.
var dancing_key: Text? = none

live listed = all_but_dancing(@saved.all, @dancing_key)

pub live dancing_dot = shelf.dancing_dot(@saved.all, @dancing_key)

// For a moment after the page opens, the lists below lack what was saved on earlier visits.
pub fn wait_until_loaded() { await until not @saved.is_loading }

// A couple's dots, apart from the one that's dancing, oldest first.
pub fn dots(couple: Couple) -> List<Dot> {
  claim every dot: Dot {
    copies(dot, result)
      == if dot.couple == couple {
        times_listed(dot, @saved.all, @dancing_key, :anyones)
      } else {
        0
      }
  }

  dots_of(@listed, couple)
}

pub fn own_dots(couple: Couple) -> List<Dot> {
  claim every dot: Dot {
    copies(dot, result)
      == if dot.couple == couple { times_listed(dot, @saved.all, @dancing_key, :own) } else { 0 }
  }

  dots_of(own_volleys(@listed), couple)
}

pub fn dot_at(couple: Couple, aim: Aim) -> Dot? {
  claim match result {
    some(dot) => dot.couple == couple and dot.aim == aim and is_saved(dot, @saved.all)
    none => not has_dot_at(@saved.all, couple, aim)
  }

  shelf.dot_at(@saved.all, couple, aim)
}

pub fn add_throw(dot: Dot) {
  claim save.calls.size == 1
  claim before save(_, volley) { volley.thrower is :player and identical(volley.dots, [dot]) }
  claim @dancing_key is some(dancing) and save(key: dancing) called

  @dancing_key = add(:player, [dot])
}

pub fn add_survey(take found: List<Dot>) {
  claim save.calls.size == 1
  claim before save(_, volley) { volley.thrower is :survey and identical(volley.dots, found) }

  _ = add(:survey, found)
}

// Removes one couple's dots: all of them, or just those that surveys made.
pub fn erase(couple: Couple, keeps_own: Bool) {
  claim before forget(key) {
    (old @saved.all).get(key) is some(volley) and is_erased(volley, couple, keeps_own)
  }

  claim every key, volley in old @saved.all {
    if is_erased(volley, couple, keeps_own) { forget(key) called }
  }

  claim save never called

  for key, volley in copy @saved.all {
    if keeps_own and volley.thrower is :player { continue }
    if volley.dots.any(dot => dot.couple == couple) { forget(key) }
  }
}

// Gives this ending to every dot of this couple and aim. Returns whether any had another.
pub fn correct(couple: Couple, aim: Aim, ending: Ending) -> Bool {
  // A volley is only ever replaced by its own correction, so none is added or lost.
  claim before save(key, volley) {
    (old @saved.all).get(key) is some(was) and identical(volley, was.corrected(couple, aim, ending))
  }

  claim forget never called
  claim result == save called

  // The volleys that are saved are just those with a dot that says otherwise.
  claim every key, volley in old @saved.all {
    save(key: key) called
      == volley.dots.any(dot => dot.couple == couple and dot.aim == aim and dot.ending != ending)
  }

  var has_corrected = false
  for key, volley in copy @saved.all {
    if not volley.dots.any(dot => dot.contradicts(couple, aim, ending)) { continue }
    save(key, volley.corrected(couple, aim, ending))
    has_corrected = true
  }

  has_corrected
}

pub fn stop_dancing() { @dancing_key = none }

fn add(thrower: Thrower, take new_dots: List<Dot>) -> Text {
  // Each volley is the newest, and has a new random key, so it never replaces another.
  claim before save(key, volley) {
    (every _, other in old @saved.all { other.number < volley.number }) and page.uuid returned key
  }

  volley = next_volley(@saved.all, thrower, new_dots, Clock.now())
  key = page.uuid()
  save(key, volley)
  key
}

// A claim can't name storage's own calls, so they go through here.
fn save(key: Str, take volley: Volley) { @saved.set(key, volley) }
fn forget(key: Str) { @saved.remove(key) }
