// The saved volleys, each under its own key: which dots they show, and what adding and erasing do
// to those. logbook.stet does the saving. No claim here depends on storage's order of keys.
import ./aim { Aim }
import ./couple { Couple }
import ./dots { Dot, Thrower, Volley, copies }

pub type Shelf = Map<Text, Volley>

// How many times a dot has been saved, apart from under the secret key.
pub spec fn times_told(dot: Dot, shelf: Shelf, secret_key: Text?, only_own: Bool) -> Int {
  shelf.entry_list()
    .sum(entry => if entry.key == secret_key { 0 } else { times_in(dot, entry.value, only_own) })
}

pub spec fn times_in(dot: Dot, volley: Volley, only_own: Bool) -> Int {
  if only_own and volley.thrower is not :player { 0 } else { copies(dot, volley.dots) }
}

// The volleys whose endings have been told, which is all but the secret one, oldest first.
pub fn told_volleys(shelf: Shelf, secret_key: Text?) -> List<Volley> {
  claim every i in 1..result.size { result[i - 1].number <= result[i].number }
  claim every dot: Dot {
    result.sum(volley => copies(dot, volley.dots)) == times_told(dot, shelf, secret_key, false)
  }

  claim every dot: Dot {
    result.sum(volley => times_in(dot, volley, true)) == times_told(dot, shelf, secret_key, true)
  }

  var told = List<Volley>()
  for key, volley in shelf {
    if key != secret_key { told.push(volley) }
  }

  prove identical(
    told,
    shelf.entry_list().filter(entry => entry.key != secret_key).map(entry => entry.value),
  )
  told.sort_by(volley => volley.number)
  told
}

pub fn own_volleys(volleys: [Volley]) -> List<Volley> {
  claim every dot: Dot {
    result.sum(volley => copies(dot, volley.dots))
      == volleys.sum(volley => times_in(dot, volley, true))
  }

  volleys.filter(volley => volley.thrower is :player)
}

pub fn dot_under(shelf: Shelf, key: Text?) -> Dot? { (try shelf.get(try key)).dots.first() }

// A dot that's saved at this aim on this couple's map, whoever threw it.
pub fn dot_at(shelf: Shelf, couple: Couple, aim: Aim) -> Dot? {
  claim match result {
    some(dot) => dot.couple == couple and dot.aim == aim and is_saved(dot, shelf)
    none => not has_dot_at(shelf, couple, aim)
  }

  for _, volley in shelf {
    for dot in volley.dots {
      if dot.couple == couple and dot.aim == aim { return dot }
    }
  }

  none
}

pub spec fn is_saved(dot: Dot, shelf: Shelf) -> Bool {
  any _, volley in shelf {
    any other in volley.dots { identical(other, dot) }
  }
}

pub spec fn has_dot_at(shelf: Shelf, couple: Couple, aim: Aim) -> Bool {
  any _, volley in shelf {
    any dot in volley.dots { dot.couple == couple and dot.aim == aim }
  }
}

// The shelf may lack volleys that haven't been read back yet, so the number goes by the clock too.
pub fn next_volley(shelf: Shelf, thrower: Thrower, take dots: List<Dot>, now: Moment) -> Volley {
  claim result.thrower == thrower and identical(result.dots, dots)
  claim every _, volley in shelf { volley.number < result.number }

  latest = shelf.map((_, volley) => volley.number).max() else 0
  Volley { thrower, number: max(latest + 1, now.ms()), dots }
}

// Saving a volley under a new key adds each of its dots once, and no dot is lost, even one that's
// just the same. Only a player's volley adds to their own.
pub proof fn saving_adds_each_dot_once(
  before: Shelf,
  after: Shelf,
  key: Text,
  volley: Volley,
  dot: Dot,
  only_own: Bool,
) {
  require not before.has(key)
  require is_permutation(
    after.entry_list(),
    before.entry_list() + [MapEntry { key, value: volley }],
  )

  claim times_told(dot, after, none, only_own)
    == times_told(dot, before, none, only_own) + times_in(dot, volley, only_own)

  // While it's secret it adds nothing, and is the dot in flight.
  claim times_told(dot, after, key, only_own) == times_told(dot, before, none, only_own)
  claim identical(dot_under(after, key), volley.dots.first())
}

pub spec fn is_erased(volley: Volley, couple: Couple, keeps_own: Bool) -> Bool {
  volley.dots.any(dot => dot.couple == couple) and not (keeps_own and volley.thrower is :player)
}

// Erasing a couple empties its map, or leaves just the player's own dots, and all of those. The
// other maps lose nothing, as long as no volley mixes couples, which none does that's made by a
// throw or a survey.
pub proof fn erasing_leaves_the_rest(
  before: Shelf,
  after: Shelf,
  couple: Couple,
  keeps_own: Bool,
  dot: Dot,
  only_own: Bool,
) {
  require is_permutation(
    after.entry_list(),
    before.entry_list().filter(entry => not is_erased(entry.value, couple, keeps_own)),
  )

  left = times_told(dot, after, none, only_own)
  claim if dot.couple == couple {
    left == if keeps_own { times_told(dot, before, none, true) } else { 0 }
  }

  claim if dot.couple != couple
      and (every _, volley in before {
        every a in volley.dots {
          every b in volley.dots { a.couple == b.couple }
        }
      }) {
    left == times_told(dot, before, none, only_own)
  }
}
