// A throw as one word for a link, such as "twins_-14000_2500", and its ghost as "-13900_2500".
import ./aim { Aim, Angle, Speed }
import ./couple { Couple }

pub fn link_code(couple: Couple, aim: Aim) -> Text { "{couple.name}_{aim.angle}_{aim.speed}" }

pub fn read_link_code(code: Str) -> (Couple, Aim)? {
  [name, angle, speed] = code.split('_').list() else return none
  aim = Aim { angle: try Angle.of(try angle.to_int()), speed: try Speed.of(try speed.to_int()) }
  (try Couple.from_name(name), aim)
}

pub proof fn a_link_loses_nothing(couple: Couple, aim: Aim) {
  claim read_link_code(link_code(couple, aim)) == some((couple, aim))
}

// A ghost at the very aim that's being shared is left out, since it would give away the ending.
pub fn ghost_code(aim: Aim, ghost: Aim?) -> Text? {
  claim (result is none) == (ghost is none or ghost == aim)

  pinned = try ghost
  if pinned == aim { none } else { "{pinned.angle}_{pinned.speed}" }
}
