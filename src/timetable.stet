// Works out how long each row of the card takes, and when the group is at each stop. Stops that
// share a line count as one here.
import decimal
import ./geo
import ./trail { Measure }

pub const minutes_per_day = 24 * 60

type MinuteOfDay = Int where 0 <= it < minutes_per_day
pub data TimeOfDay { minutes: MinuteOfDay }

pub TimeOfDay is Shown {
  fn text(self) -> Text {
    "{(@minutes / 60).zero_pad(2)}:{(@minutes % 60).zero_pad(2)}"
  }
}

pub TimeOfDay is FromText {
  misfit = "must be HH:MM, from 00:00 to 23:59"

  fn read(text: Str) -> TimeOfDay? {
    (hh, some(mm)) = text.cut(':') else return none
    if hh.size != 2 or mm.size != 2 { return none }
    (hour, minute) = (try hh.parse_digits_max(10, 23), try mm.parse_digits_max(10, 59))
    TimeOfDay { minutes: hour * 60 + minute }
  }
}

type TenthsOfKmh = Int where 5 <= it <= 200
pub data Pace { tenths: TenthsOfKmh }

pub Pace is Shown {
  fn text(self) -> Text { decimal.text(@tenths, 1) }
}

pub Pace is FromText {
  misfit = "must be 0.5 to 20, with one decimal place at most"

  fn read(text: Str) -> Pace? {
    (whole, fraction) = text.cut('.')
    tenth = fraction else "0"
    if whole.is_empty() or tenth.size != 1 { return none }
    Pace { tenths: try TenthsOfKmh.of(try "{whole}{tenth}".parse_digits(10)) }
  }
}

// In meters an hour.
pub type ClimbRate = Int where 100 <= it <= 2000

pub data Speed { pace: Pace, climb_rate: ClimbRate }

pub const usual_speed = Speed { pace: Pace { tenths: 40 }, climb_rate: 600 }

type RestMinutes = Int where 1 <= it <= 1440

// `stop` is a number on the card, where the first is 1.
pub data Rest { stop: Int, minutes: RestMinutes }

pub Rest is Shown {
  fn text(self) -> Text { "{@stop}={@minutes}" }
}

pub Rest is FromText {
  misfit = "must be STOP=MINUTES, a stop's number and 1 to 1440 whole minutes"

  fn read(text: Str) -> Rest? {
    (stop, some(minutes)) = text.cut('=') else return none
    Rest {
      stop: try stop.parse_digits(10),
      minutes: try RestMinutes.of(try minutes.parse_digits(10)),
    }
  }
}

pub fn are_at_different_stops(rests: [Rest]) -> Bool {
  Set.of(rests.map(rest => rest.stop)).size == rests.size
}

pub data MisplacedRest { rest: Rest, reason: Misplacement }

pub table Misplacement | description: Str {
  first_stop           | "is the first"
  last_stop            | "is the last"
  no_such_stop         | "isn't on the card"
}

type Minutes = Int where it >= 0

// How long something takes, or a clock time, which is counted from midnight on the first day.
pub data Time { minutes: Minutes, may_be_more: Bool = false }

// The arrival at the first stop is the start.
pub data Halt { arrival: Time, rest: Minutes }

pub fn Halt.departure(self) -> Time { Time { ..@arrival, minutes: @arrival.minutes + @rest } }

// It goes by what the card prints, so `rows` matches `Itinerary.rows()` and `halts` matches
// `Itinerary.lines()`. A leg with no row has no time. `rows[i]` leads from `halts[i]` to the next.
pub data Timetable { speed: Speed, rows: List<Time>, halts: List<Halt> }
  where halts.size == rows.size + 1

pub fn plan(rows: [Measure], start: TimeOfDay, speed: Speed, rests: [Rest] = []) -> Timetable {
  claim fails == any rest in rests { not (1 < rest.stop <= rows.size) }
  claim if succeeds { is_timetable_for(result, rows, start, speed, rests) }

  rest_at = rest_at_each_stop(rests, rows.size + 1)
  var times = List<Time>()
  var halts: List<Halt> = [Halt { arrival: Time { minutes: start.minutes }, rest: 0 }]
  for index, row in rows {
    invariant times.size == index and halts.size == index + 1
    invariant every i in 0..index { is_time_for(times[i], rows[i], speed) }
    invariant every i, halt in halts {
      halt.rest == rest_at[i]
        and halt.arrival.minutes
          == start.minutes + times[..i].sum(time => time.minutes) + rested_before(rests, i + 1)
        and halt.arrival.may_be_more == any j in 0..i { is_in_doubt(rows[j]) }
    }

    proof rests_add_up(rests, index + 1)
    (departure, time) = (halts[index].departure(), leg_time(row, speed))
    arrival = Time {
      minutes: departure.minutes + time.minutes,
      may_be_more: departure.may_be_more or time.may_be_more,
    }

    times.push(time)
    halts.push(Halt { arrival, rest: rest_at[index + 1] })
  }

  Timetable { speed, rows: times, halts }
}

pub spec fn is_timetable_for(
  times: Timetable,
  rows: [Measure],
  start: TimeOfDay,
  speed: Speed,
  rests: [Rest],
) -> Bool {
  times.speed == speed
    and times.rows.size == rows.size
    and (every i, row in rows { is_time_for(times.rows[i], row, speed) })
    and every i, halt in times.halts {
      halt.rest == rested_at(rests, i + 1)
        and halt.arrival.minutes
          == start.minutes + times.rows[..i].sum(time => time.minutes) + rested_before(rests, i + 1)
        and halt.arrival.may_be_more == any j in 0..i { is_in_doubt(rows[j]) }
    }
}

spec fn is_in_doubt(leg: Measure) -> Bool { leg.gaps > 0 or leg.is_climb_incomplete }

// The time is enough for the printed figures, and a minute less wouldn't be.
spec fn is_time_for(time: Time, leg: Measure, speed: Speed) -> Bool {
  is_enough(time.minutes, leg, speed)
    and not is_enough(time.minutes - 1, leg, speed)
    and time.may_be_more == is_in_doubt(leg)
}

// Whether `minutes / 60 >= along / pace + up / rate`, in meters and hours, multiplied out.
spec fn is_enough(minutes: Int, leg: Measure, speed: Speed) -> Bool {
  (along, up) = ((leg.distance + 5000) / 10_000 * 10, (leg.climb + 500) / 1000)
  (pace, rate) = (speed.pace.tenths * 100, speed.climb_rate)
  minutes * pace * rate >= 60 * (along * rate + up * pace)
}

spec fn rested_at(rests: [Rest], stop: Int) -> Int {
  rests.sum(rest => if rest.stop == stop { rest.minutes } else { 0 })
}

spec fn rested_before(rests: [Rest], stop: Int) -> Int {
  rests.sum(rest => if rest.stop < stop { rest.minutes } else { 0 })
}

proof fn rests_add_up(rests: [Rest], stop: Int) {
  claim rested_before(rests, stop + 1) == rested_before(rests, stop) + rested_at(rests, stop)

  if rests.size > 0 { rests_add_up(rests[..rests.size - 1], stop) }
}

fn rest_at_each_stop(rests: [Rest], stop_count: Size) -> List<Minutes> {
  claim fails == any rest in rests { not (1 < rest.stop < stop_count) }
  claim if succeeds {
    result.size == stop_count and every i, rest in result { rest == rested_at(rests, i + 1) }
  }

  var minutes = List<Minutes>.filled(stop_count, 0)
  for rest in rests {
    if misplacement(rest.stop, stop_count) is some(reason) { fail MisplacedRest { rest, reason } }
    minutes[rest.stop - 1] += rest.minutes
  }

  minutes
}

fn misplacement(stop: Int, stop_count: Size) -> Misplacement? {
  if stop < 1 or stop > stop_count { return :no_such_stop }
  if stop == 1 { :first_stop } else if stop == stop_count { :last_stop } else { none }
}

// The time comes from the figures as they're printed, so that a reader can check it.
fn leg_time(leg: Measure, speed: Speed) -> Time {
  claim is_time_for(result, leg, speed)

  (pace, rate) = (speed.pace.tenths, speed.climb_rate)

  // These count in parts of a minute, of which there are `pace * rate`, so their sum is exact.
  walking = 6 * geo.hundredths_of_km(leg.distance) * rate
  climbing = 60 * geo.whole_meters(leg.climb) * pace
  Time { minutes: (walking + climbing).ceil_div(pace * rate), may_be_more: leg.may_be_more() }
}

// The time on the move, without rests.
pub fn Timetable.total(self) -> Time {
  claim result.minutes == @rows.sum(row => row.minutes)
  claim result.may_be_more == any row in @rows { row.may_be_more }

  Time { minutes: @rows.sum(row => row.minutes), may_be_more: @rows.any(row => row.may_be_more) }
}
