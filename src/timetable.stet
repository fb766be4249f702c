// Works out how long each leg takes, and when the group is at each stop.
import ./geo
import ./trail { Measure }

type TenthsOfKmh = Int where 5 <= it <= 200
pub data Pace { tenths: TenthsOfKmh }

// In meters an hour.
pub type ClimbRate = Int where 100 <= it <= 2000

pub data Speed { pace: Pace, climb_rate: ClimbRate }

type Minutes = Int where it >= 0

// How long something takes, or a clock time, which is counted from midnight on the first day.
pub data Time { minutes: Minutes, may_be_more: Bool = false }

// `legs[i]` leads from stop `i` to stop `i + 1`. The arrival at the first stop is the start.
pub data Timetable { speed: Speed, legs: List<Time>, arrivals: List<Time> }
  where arrivals.size == legs.size + 1

pub fn plan(legs: [Measure], start: Minutes, speed: Speed) -> Timetable {
  var times = List<Time>(), clock = Time { minutes: start }
  var arrivals: List<Time> = [clock]
  for leg in legs {
    time = leg_time(leg, speed)
    clock = Time {
      minutes: clock.minutes + time.minutes,
      may_be_more: clock.may_be_more or time.may_be_more,
    }

    times.push(time)
    arrivals.push(clock)
  }

  Timetable { speed, legs: times, arrivals }
}

// The time comes from the figures as they're printed, so that a reader can check it.
fn leg_time(leg: Measure, speed: Speed) -> Time {
  (pace, rate) = (speed.pace.tenths, speed.climb_rate)

  // These count in parts of a minute, of which there are `pace * rate`, so their sum is exact.
  walking = 6 * geo.hundredths_of_km(leg.distance) * rate
  climbing = 60 * geo.whole_meters(leg.climb) * pace
  Time {
    minutes: (walking + climbing).ceil_div(pace * rate),
    may_be_more: leg.gaps > 0 or leg.is_climb_incomplete,
  }
}

// The time on the move, without rests.
pub fn Timetable.total(self) -> Time {
  Time { minutes: @legs.sum(leg => leg.minutes), may_be_more: @legs.any(leg => leg.may_be_more) }
}
