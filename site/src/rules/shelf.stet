// The saved volleys, each under its own key: which dots they show, and what adding and erasing do
// to those. logbook.stet does the saving. No claim here depends on storage's order of keys.
import ./aim { Aim }
import ./couple { Couple }
import ./dots { Dot, Thrower, Volley, copies }

pub type Shelf = Map<Text, Volley>

// Which dots a claim counts: a survey's and the player's, or just the player's.
pub type Whose = anyones | own

// How many times a dot has been saved, apart from the throw that's still dancing.
pub spec fn times_listed(dot: Dot, shelf: Shelf, dancing_key: Text?, whose: Whose) -> Int {
  shelf.entry_list()
    .sum(entry => if entry.key == dancing_key { 0 } else { times_in(dot, entry.value, whose) })
}

pub spec fn times_in(dot: Dot, volley: Volley, whose: Whose) -> Int {
  if whose is :own and volley.thrower is not :player { 0 } else { copies(dot, volley.dots) }
}

// Every volley but the throw that's still dancing, oldest first.
pub fn all_but_dancing(shelf: Shelf, dancing_key: Text?) -> List<Volley> {
  claim every i in 1..result.size { result[i - 1].number <= result[i].number }
  claim every dot: Dot {
    result.sum(volley => copies(dot, volley.dots))
      == times_listed(dot, shelf, dancing_key, :anyones)
  }

  claim every dot: Dot {
    result.sum(volley => times_in(dot, volley, :own)) == times_listed(dot, shelf, dancing_key, :own)
  }

  var listed = List<Volley>()
  for key, volley in shelf {
    if key != dancing_key { listed.push(volley) }
  }

  prove identical(
    listed,
    shelf.entry_list().filter(entry => entry.key != dancing_key).map(entry => entry.value),
  )
  listed.sort_by(volley => volley.number)
  listed
}

pub fn own_volleys(volleys: [Volley]) -> List<Volley> {
  claim every dot: Dot {
    result.sum(volley => copies(dot, volley.dots))
      == volleys.sum(volley => times_in(dot, volley, :own))
  }

  volleys.filter(volley => volley.thrower is :player)
}

pub fn dancing_dot(shelf: Shelf, dancing_key: Text?) -> Dot? {
  (try shelf.get(try dancing_key)).dots.first()
}

// A dot that's saved at this aim on this couple's map, whoever threw it.
pub fn dot_at(shelf: Shelf, couple: Couple, aim: Aim) -> Dot? {
  claim match result {
    some(dot) => dot.couple == couple and dot.aim == aim and is_saved(dot, shelf)
    none => not has_dot_at(shelf, couple, aim)
  }

  for _, volley in shelf {
    for dot in volley.dots {
      if dot.couple == couple and dot.aim == aim { return dot }
    }
  }

  none
}

pub spec fn is_saved(dot: Dot, shelf: Shelf) -> Bool {
  any _, volley in shelf {
    any other in volley.dots { identical(other, dot) }
  }
}

pub spec fn has_dot_at(shelf: Shelf, couple: Couple, aim: Aim) -> Bool {
  any _, volley in shelf {
    any dot in volley.dots { dot.couple == couple and dot.aim == aim }
  }
}

// The shelf may lack volleys that haven't been read back yet, so the number goes by the clock too.
pub fn next_volley(shelf: Shelf, thrower: Thrower, take dots: List<Dot>, now: Moment) -> Volley {
  claim result.thrower == thrower and identical(result.dots, dots)
  claim every _, volley in shelf { volley.number < result.number }

  latest = shelf.map((_, volley) => volley.number).max() else 0
  Volley { thrower, number: max(latest + 1, now.ms()), dots }
}

// Saving a volley under a new key adds each of its dots once, and no dot is lost, even one that's
// just the same. Only a player's volley adds to their own.
pub proof fn saving_adds_each_dot_once(
  before: Shelf,
  after: Shelf,
  key: Text,
  volley: Volley,
  dot: Dot,
  whose: Whose,
) {
  require not before.has(key)
  require is_permutation(
    after.entry_list(),
    before.entry_list() + [MapEntry { key, value: volley }],
  )

  claim times_listed(dot, after, none, whose)
    == times_listed(dot, before, none, whose) + times_in(dot, volley, whose)

  // While it's dancing it adds nothing to the list, and is the dancing dot.
  claim times_listed(dot, after, key, whose) == times_listed(dot, before, none, whose)
  claim identical(dancing_dot(after, key), volley.dots.first())
}

pub spec fn is_erased(volley: Volley, couple: Couple, keeps_own: Bool) -> Bool {
  volley.dots.any(dot => dot.couple == couple) and not (keeps_own and volley.thrower is :player)
}

// Erasing a couple empties its map, or leaves just the player's own dots, and all of those. The
// other maps lose nothing, as long as no volley mixes couples, which none does that's made by a
// throw or a survey.
pub proof fn erasing_leaves_the_rest(
  before: Shelf,
  after: Shelf,
  couple: Couple,
  keeps_own: Bool,
  dot: Dot,
  whose: Whose,
) {
  require is_permutation(
    after.entry_list(),
    before.entry_list().filter(entry => not is_erased(entry.value, couple, keeps_own)),
  )

  left = times_listed(dot, after, none, whose)
  claim if dot.couple == couple {
    left == if keeps_own { times_listed(dot, before, none, :own) } else { 0 }
  }

  claim if dot.couple != couple
      and (every _, volley in before {
        every a in volley.dots {
          every b in volley.dots { a.couple == b.couple }
        }
      }) {
    left == times_listed(dot, before, none, whose)
  }
}
