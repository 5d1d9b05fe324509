// A throw as one word for a link, such as "twins_-14000_2500", and its ghost as "-13900_2500".
import ./aim { Aim, Angle, Speed }
import ./couple { Couple }

pub fn link_code(couple: Couple, aim: Aim) -> Text { "{couple.name}_{aim.angle}_{aim.speed}" }

pub fn read_link_code(code: Str) -> (Couple, Aim)? {
  [name, angle, speed] = code.split('_').list() else return none
  (try Couple.from_name(name), try read_aim(angle, speed))
}

fn read_aim(angle: Str, speed: Str) -> Aim? {
  Aim { angle: try Angle.of(try angle.to_int()), speed: try Speed.of(try speed.to_int()) }
}

pub proof fn a_link_loses_nothing(couple: Couple, aim: Aim) {
  claim read_link_code(link_code(couple, aim)) == some((couple, aim))
}

// A ghost at the very aim that's being shared is left out, since it would give away the ending.
pub fn ghost_code(aim: Aim, ghost: Aim?) -> Text? {
  claim (result is none) == (ghost is none or ghost == aim)

  pinned = try ghost
  if pinned == aim { none } else { "{pinned.angle}_{pinned.speed}" }
}

pub type LinkedGhost = absent | unreadable | at(Aim)

// A ghost at the link's own aim counts as none.
pub fn read_ghost_code(aim: Aim, code: Str?) -> LinkedGhost {
  claim if code is none { result is :absent }
  claim result != :at(aim)

  text = code else return :absent
  [angle, speed] = text.split('_').list() else return :unreadable
  ghost = read_aim(angle, speed) else return :unreadable
  if ghost == aim { :absent } else { :at(ghost) }
}

pub proof fn a_link_brings_its_ghost(aim: Aim, ghost: Aim) {
  claim if ghost != aim {
    ghost_code(aim, ghost) is some(code) and read_ghost_code(aim, code) == :at(ghost)
  }
}
