import json
import ./aim { Aim }
import ./couple { Couple }
import ./dots { Dot }
import ./encounter { Ending }
import ./motion { step }
import ./sky { Body, Sky }
import ./vector { Vector }

pub fn body(mass: F64, x: F64, y: F64, vx: F64 = 0.0, vy: F64 = 0.0) -> Body {
  Body { mass, position: Vector { x, y }, velocity: Vector { x: vx, y: vy } }
}

// The first sky that's at least this old.
pub fn after(start: Sky, years: F64) -> Sky {
  var sky = start
  while sky.years < years { sky = step(sky, start.energy()) }
  sky
}

// A dot as it's read back from storage, where it may have any ending.
pub fn saved_dot(couple: Couple, aim: Aim, ending: Ending) -> Dot {
  json.decode<Dot>(
    "\{\"couple\":{json.encode(couple)},\"aim\":{json.encode(aim)},\"ending\":{json.encode(ending)}}"
  )
}
