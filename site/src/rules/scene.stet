// What's on the stage: a couple, an aim, and perhaps the film of that throw.
import ./aim { Aim }
import ./couple { Couple }
import ./dots { Dot }
import ./encounter { Encounter }
import ./film { Film }

pub type Scene {
  pub readonly couple: Couple,
  pub readonly aim: Aim,
  pub readonly film: Frozen<Film>?,  // This is none while the player is aiming.
}
  // A film is never shown beside any couple or aim but its own.
  claim if @film is some(shown) { identical(shown, Frozen.of(Film(Encounter(@couple, @aim)))) }

pub fn Scene.aiming(couple: Couple, aim: Aim) -> Scene { Scene { couple, aim, film: none } }

pub fn Scene.replaying(dot: Dot) -> Scene {
  claim result.couple == dot.couple and result.aim == dot.aim and result.film is not none

  Scene { couple: dot.couple, aim: dot.aim, film: Frozen.of(Film(dot.replay())) }
}

// What the player sees on choosing a new dot ends as that dot says.
pub proof fn a_dots_film_ends_as_it_says(couple: Couple, aim: Aim) {
  claim if Dot.thrown(couple, aim) returns dot and Scene.replaying(dot) returns scene {
    scene.film is some(shown) and identical(shown.ending, dot.ending)
  }
}
