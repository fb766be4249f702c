const nine = TimeOfDay { minutes: 540 }

fn minutes_for(distance: Int, climb: Int, speed: Speed = usual_speed) -> Int {
  leg_time(Measure { distance, climb }, speed).minutes
}

test "a leg takes its distance at the pace, plus its climb at the rate" {
  expect minutes_for(0, 0) == 0
  expect minutes_for(4_000_000, 0) == 60
  expect minutes_for(0, 600_000) == 60
  expect minutes_for(6_000_000, 300_000) == 120
}

test "the exact sum is rounded up, once" {
  expect minutes_for(10_000, 0) == 1
  expect minutes_for(100_000, 5000) == 2  // 1.5 and 0.5 minutes
  expect minutes_for(100_000, 6000) == 3

  // In floating point, 1.1 / 3.3 is a little more than a third.
  expect minutes_for(1_100_000, 75_000, Speed { pace: Pace { tenths: 33 }, climb_rate: 450 }) == 30
}

test "the time comes from the figures as they're printed" {
  expect minutes_for(4_004_999, 600_499) == 120
  expect minutes_for(4_005_000, 600_000) == 121
  expect minutes_for(4_000_000, 600_500) == 121
}

test "a gap or an incomplete climb marks its leg, the total and every later arrival" {
  plain = Measure { distance: 2_000_000 }
  doubtful = each(Measure { ..plain, gaps: 1 }, Measure { ..plain, is_climb_incomplete: true })
  times = plan([plain, doubtful, plain, plain], nine, usual_speed)
  expect times.rows.map(time => time.may_be_more) == [false, true, false, false]
  expect times.halts.map(halt => (halt.arrival.minutes, halt.arrival.may_be_more))
    == [(540, false), (570, false), (600, true), (630, true), (660, true)]
  expect times.total() == Time { minutes: 120, may_be_more: true }
}

test "the total is the sum of the rounded times" {
  expect plan(List.filled(3, Measure { distance: 10_000 }), nine, usual_speed).total()
    == Time { minutes: 3 }
}

test "a time of day has two digits each for its hour and minute" {
  (hour, minute) = (each(0..=24), each(0, 9, 59, 60))
  expect TimeOfDay.read("{hour.zero_pad(2)}:{minute.zero_pad(2)}")?.minutes
    == if hour < 24 and minute < 60 { hour * 60 + minute } else { none }
}

expect TimeOfDay.read(
  each("", "9:00", "09:0", "0900", "009:00", "09:00:00", "+9:00", "09:-0", " 9:00", "09.00", "é:é")
) is none

test "a pace is from 0.5 to 20" {
  tenths = each(0..=210)
  expected = if 5 <= tenths <= 200 { tenths } else { none }
  expect Pace.read("{tenths / 10}.{tenths % 10}")?.tenths == expected
  if tenths % 10 == 0 { expect Pace.read("{tenths / 10}")?.tenths == expected }
}

expect Pace.read("04.5") == Pace { tenths: 45 }

expect Pace.read(
  each("", ".", "4.", ".5", "4.50", "4.25", "+4", "-4", "4,5", "1e1", "4..", "99999999999999999999")
) is none

test "a rest delays all that follows, and isn't in the total" {
  rests = [Rest { stop: 3, minutes: 5 }, Rest { stop: 2, minutes: 45 }]
  times = plan(List.filled(4, Measure { distance: 2_000_000 }), nine, usual_speed, rests)
  expect times.halts.map(halt => (halt.arrival.minutes, halt.departure().minutes))
    == [(540, 540), (570, 615), (645, 650), (680, 680), (710, 710)]
  expect times.total() == Time { minutes: 120 }
}

expect Rest.read("02=1440") == Rest { stop: 2, minutes: 1440 }
expect Rest.read("0=1") == Rest { stop: 0, minutes: 1 }

expect Rest.read(
  each("", "2", "2=", "=5", "2=0", "2=1441", "2=1.5", "2=5=5", "-2=5", "2=+5", "Hut=5", "2=5,3=5")
) is none
