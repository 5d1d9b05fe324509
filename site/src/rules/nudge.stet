// One small step from an aim.
import ./aim { Aim, Angle, Speed }

pub table Nudge | label: Str | angle: Int | speed: Int {
  up            | "Aim up"   | 1          | 0
  down          | "Aim down" | -1         | 0
  faster        | "Faster"   | 0          | 1
  slower        | "Slower"   | 0          | -1
}

// In degrees or km/s.
pub table Step | label: Str | thousandths: Int {
  thousandth   | "0.001"    | 1
  hundredth    | "0.01"     | 10
  tenth        | "0.1"      | 100
  whole        | "1"        | 1000
}

// It's none if the step would pass a limit.
pub fn Nudge.applied(self, aim: Aim, step: Step) -> Aim? {
  spec size = step.thousandths
  claim (result is none) == match self {
    :up => aim.angle + size > 36_000
    :down => aim.angle - size < -36_000
    :faster => aim.speed + size > 19_000
    :slower => aim.speed - size < 1000
  }

  claim if result is some(next) {
    match self {
      :up => next.angle == aim.angle + size and next.speed == aim.speed
      :down => next.angle == aim.angle - size and next.speed == aim.speed
      :faster => next.angle == aim.angle and next.speed == aim.speed + size
      :slower => next.angle == aim.angle and next.speed == aim.speed - size
    }
  }

  Aim {
    angle: try Angle.of(aim.angle + @angle * step.thousandths),
    speed: try Speed.of(aim.speed + @speed * step.thousandths),
  }
}
