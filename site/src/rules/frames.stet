// A film's frames, and how one is found. There are two kinds of time: the seconds that a film has
// been playing for, and the years that have passed among its stars.
import ./sky { Sky }

// A sky, and how many seconds into the film it's shown.
pub data Frame { seconds: F64, sky: Sky }

// The latest frame that has been reached this many seconds into the film.
pub fn index_at_second(frames: [Frame], seconds: F64) -> Int {
  claim result == 0 or frames[result].seconds <= seconds
  claim if frames.get(result + 1) is some(next) and frames[0].seconds <= seconds {
    not (next.seconds <= seconds)
  }

  max(0, frames.partition_point(frame => frame.seconds <= seconds) - 1)
}

// The latest frame that has been reached by this year. Each film has its own pace, so two are
// matched by the year.
pub fn index_in_year(frames: [Frame], year: F64) -> Int {
  claim result == 0 or frames[result].sky.years <= year
  claim if frames.get(result + 1) is some(next) and frames[0].sky.years <= year {
    not (next.sky.years <= year)
  }

  max(0, frames.partition_point(frame => frame.sky.years <= year) - 1)
}
