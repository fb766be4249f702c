// Works out how long each leg takes, and when the group is at each stop.
import decimal
import ./geo
import ./trail { Measure }

pub const minutes_per_day = 24 * 60

type MinuteOfDay = Int where 0 <= it < minutes_per_day
pub data TimeOfDay { minutes: MinuteOfDay }

pub TimeOfDay is Shown {
  fn text(self) -> Text {
    "{(@minutes / 60).zero_pad(2)}:{(@minutes % 60).zero_pad(2)}"
  }
}

pub TimeOfDay is FromText {
  misfit = "must be HH:MM, from 00:00 to 23:59"

  fn read(text: Str) -> TimeOfDay? {
    (hh, some(mm)) = text.cut(':') else return none
    if hh.size != 2 or mm.size != 2 { return none }
    (hour, minute) = (try hh.parse_digits_max(10, 23), try mm.parse_digits_max(10, 59))
    TimeOfDay { minutes: hour * 60 + minute }
  }
}

type TenthsOfKmh = Int where 5 <= it <= 200
pub data Pace { tenths: TenthsOfKmh }

pub Pace is Shown {
  fn text(self) -> Text { decimal.text(@tenths, 1) }
}

pub Pace is FromText {
  misfit = "must be 0.5 to 20, with one decimal place at most"

  fn read(text: Str) -> Pace? {
    (whole, fraction) = text.cut('.')
    tenth = fraction else "0"
    if whole.is_empty() or tenth.size != 1 { return none }
    Pace { tenths: try TenthsOfKmh.of(try "{whole}{tenth}".parse_digits(10)) }
  }
}

// In meters an hour.
pub type ClimbRate = Int where 100 <= it <= 2000

pub data Speed { pace: Pace, climb_rate: ClimbRate }

pub const usual_speed = Speed { pace: Pace { tenths: 40 }, climb_rate: 600 }

type RestMinutes = Int where 1 <= it <= 1440

// `stop` is a number on the card, where the first is 1.
pub data Rest { stop: Int, minutes: RestMinutes }

pub Rest is Shown {
  fn text(self) -> Text { "{@stop}={@minutes}" }
}

pub Rest is FromText {
  misfit = "must be STOP=MINUTES, a stop's number and 1 to 1440 whole minutes"

  fn read(text: Str) -> Rest? {
    (stop, some(minutes)) = text.cut('=') else return none
    Rest {
      stop: try stop.parse_digits(10),
      minutes: try RestMinutes.of(try minutes.parse_digits(10)),
    }
  }
}

pub fn are_at_different_stops(rests: [Rest]) -> Bool {
  Set.of(rests.map(rest => rest.stop)).size == rests.size
}

pub data MisplacedRest { rest: Rest, reason: Misplacement }

pub table Misplacement | description: Str {
  first_stop           | "is the first"
  last_stop            | "is the last"
  no_such_stop         | "isn't on the card"
}

type Minutes = Int where it >= 0

// How long something takes, or a clock time, which is counted from midnight on the first day.
pub data Time { minutes: Minutes, may_be_more: Bool = false }

// The arrival at the first stop is the start.
pub data Halt { arrival: Time, rest: Minutes }

pub fn Halt.departure(self) -> Time { Time { ..@arrival, minutes: @arrival.minutes + @rest } }

// `legs[i]` leads from `halts[i]` to `halts[i + 1]`.
pub data Timetable { speed: Speed, legs: List<Time>, halts: List<Halt> }
  where halts.size == legs.size + 1

pub fn plan(legs: [Measure], start: TimeOfDay, speed: Speed, rests: [Rest] = []) -> Timetable {
  rest_at = rest_at_each_stop(rests, legs.size + 1)
  var times = List<Time>()
  var halts: List<Halt> = [Halt { arrival: Time { minutes: start.minutes }, rest: 0 }]
  for index, leg in legs {
    (departure, time) = (halts[index].departure(), leg_time(leg, speed))
    arrival = Time {
      minutes: departure.minutes + time.minutes,
      may_be_more: departure.may_be_more or time.may_be_more,
    }

    times.push(time)
    halts.push(Halt { arrival, rest: rest_at[index + 1] })
  }

  Timetable { speed, legs: times, halts }
}

fn rest_at_each_stop(rests: [Rest], stop_count: Size) -> List<Minutes> {
  var minutes = List<Minutes>.filled(stop_count, 0)
  for rest in rests {
    if misplacement(rest.stop, stop_count) is some(reason) { fail MisplacedRest { rest, reason } }
    minutes[rest.stop - 1] += rest.minutes
  }

  minutes
}

fn misplacement(stop: Int, stop_count: Size) -> Misplacement? {
  if stop < 1 or stop > stop_count { return :no_such_stop }
  if stop == 1 { :first_stop } else if stop == stop_count { :last_stop } else { none }
}

// The time comes from the figures as they're printed, so that a reader can check it.
fn leg_time(leg: Measure, speed: Speed) -> Time {
  (pace, rate) = (speed.pace.tenths, speed.climb_rate)

  // These count in parts of a minute, of which there are `pace * rate`, so their sum is exact.
  walking = 6 * geo.hundredths_of_km(leg.distance) * rate
  climbing = 60 * geo.whole_meters(leg.climb) * pace
  Time {
    minutes: (walking + climbing).ceil_div(pace * rate),
    may_be_more: leg.gaps > 0 or leg.is_climb_incomplete,
  }
}

// The time on the move, without rests.
pub fn Timetable.total(self) -> Time {
  Time { minutes: @legs.sum(leg => leg.minutes), may_be_more: @legs.any(leg => leg.may_be_more) }
}
