// What throws leave behind: one dot each, which holds all that it takes to see the throw again.
import json { Json }
import ./aim { Aim }
import ./couple { Couple }
import ./encounter { Encounter, Ending, endings_of }

// A dot comes only from a real throw, or from reading back one that was saved. Its ending may be
// corrected later.
pub type Dot { pub readonly couple: Couple, pub readonly aim: Aim, pub readonly ending: Ending }
pub Dot is Json

pub fn Dot.thrown(couple: Couple, aim: Aim) -> Dot {
  claim result.couple == couple and result.aim == aim
  claim identical(result.ending, Encounter(couple, aim).ending())

  Dot { couple, aim, ending: Encounter(couple, aim).ending() }
}

pub fn Dot.replay(self) -> Encounter { Encounter(@couple, @aim) }

// A dot replays the very encounter that made it, step for step, and ends as it says.
pub proof fn a_dot_replays_its_throw(couple: Couple, aim: Aim) {
  dot = Dot.thrown(couple, aim)
  claim identical(dot.replay(), Encounter(couple, aim))
  claim identical(dot.replay().ending(), dot.ending)
}

pub fn throw_each(couple: Couple, aims: [Aim]) -> List<Dot> {
  claim result.size == aims.size
  claim every i in 0..aims.size { identical(result[i], Dot.thrown(couple, aims[i])) }

  endings = endings_of(couple, aims)
  List.filled_by(aims.size, i => Dot { couple, aim: aims[i], ending: endings[i] })
}

// The player aims one throw at a time, and a survey makes many at once.
pub type Thrower = player | survey
pub Thrower is Json

// Throws that are made, and saved, together. Later volleys have higher numbers.
pub data Volley { thrower: Thrower, number: Int, dots: List<Dot> }
pub Volley is Json

pub spec fn copies(dot: Dot, dots: [Dot]) -> Int { dots.count(other => identical(other, dot)) }

fn Volley.dots_for(self, couple: Couple) -> List<Dot> { @dots.filter(dot => dot.couple == couple) }

// Whether this is a dot of that couple and aim, and says that they end some other way.
pub fn Dot.contradicts(self, couple: Couple, aim: Aim, ending: Ending) -> Bool {
  @couple == couple and @aim == aim and @ending != ending
}

pub fn Volley.corrected(self, couple: Couple, aim: Aim, ending: Ending) -> Volley {
  // No dot is added, lost, moved or reordered, and none changes hands.
  claim result.thrower == @thrower and result.number == @number and result.dots.size == @dots.size
  claim every i, dot in @dots {
    result.dots[i].couple == dot.couple and result.dots[i].aim == dot.aim
  }

  // Each dot of that couple and aim has the ending, and no other dot changes.
  claim every i, dot in result.dots {
    if dot.couple == couple and dot.aim == aim {
      dot.ending == ending or identical(dot.ending, ending)
    } else {
      identical(dot, @dots[i])
    }
  }

  dots =
    @dots.map(dot => if dot.contradicts(couple, aim, ending) { Dot { ..dot, ending } } else { dot })
  Volley { ..self, dots }
}

// The dots on one couple's map.
pub fn dots_of(volleys: [Volley], couple: Couple) -> List<Dot> {
  claim every dot: Dot {
    copies(dot, result)
      == if dot.couple == couple { volleys.sum(volley => copies(dot, volley.dots)) } else { 0 }
  }

  // They're in the volleys' order, so a later volley's come last and move no others.
  claim identical(
    result,
    volleys.flat_map(volley => volley.dots).filter(dot => dot.couple == couple),
  )

  volleys.flat_map(volley => volley.dots_for(couple))
}
