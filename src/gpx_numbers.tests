test "every form of a decimal is read" {
  expect latitude(each("46.5", "+46.5", " 046.500\n")) == 46.5
  expect latitude("-.5") == -0.5
  expect longitude("8.") == 8.0
  expect elevation("-430.2506") == -430_251
  expect elevation("0") == 0
}

test "nothing else is" {
  text =
    each("", " ", ".", "-", "NaN", "INF", "1e1", "1E1", "46,5", "4 6", "0x1", "1_0", "46N", "--1")
  expect latitude(text) fails :not_decimal
  expect longitude(text) fails :not_decimal
  expect elevation(text) fails :not_decimal
}

test "a latitude can reach a pole, but not pass it" {
  expect latitude("90") == 90.0 and latitude("-90.0") == -90.0
  expect latitude(each("90.00000000000000000001", "-90.1", "9".repeat(400))) fails :latitude_range
}

test "a longitude of 180 has to be written as -180" {
  expect longitude("-180") == -180.0 and longitude("179.99999999999999999999") == 180.0
  expect longitude(each("180", "-180.00000000000000000001")) fails :longitude_range
}

test "an elevation is somewhere that a person could be" {
  expect elevation("-12000") == -12_000_000 and elevation("100000") == 100_000_000
  expect elevation(
    each("-32767", "100000.001", "9".repeat(30), "9".repeat(400))
  ) fails :elevation_range
}

type Thousandths = Int where -200_000 <= it <= 200_000

test "a coordinate is read as it's written, just if it's in its range" (thousandths: Thousandths) {
  text = decimal.text(thousandths, 3)
  degrees = F64(thousandths) / 1000.0
  if -90_000 <= thousandths <= 90_000 {
    expect latitude(text) == degrees
  } else {
    expect latitude(text) fails :latitude_range
  }

  if -180_000 <= thousandths < 180_000 {
    expect longitude(text) == degrees
  } else {
    expect longitude(text) fails :longitude_range
  }
}

test "an elevation is read to the millimeter" (millimeters: Elevation) {
  expected: Elevation? = if millimeters == -9_999_000 { none } else { millimeters }
  expect elevation(decimal.text(millimeters, 3)) == expected
}

test "of all the whole numbers of meters, just -9999 and -32768 mean no data" {
  for meters in -100_000..=100_001 {
    is_no_data = meters is -9999 | -32768
    if is_no_data or -12_000 <= meters <= 100_000 {
      expected: Elevation? = if is_no_data { none } else { meters * 1000 }
      expect elevation("{meters}") == expected
    } else {
      expect elevation("{meters}") fails :elevation_range
    }
  }
}

expect elevation("-9.999e3") fails :not_decimal

test "a number that only rounds to -9999 or -32768 doesn't mean no data" {
  places = each(3, 30)
  (zeros, nines) = ("0".repeat(places), "9".repeat(places + 1))
  expect elevation(each("-9999.{zeros}1", "-9998.{nines}")) == -9_999_000
  expect elevation(each("-32768.{zeros}1", "-32767.{nines}")) fails :elevation_range
}
