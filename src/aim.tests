fn turn(from: Degrees, to: Degrees) -> Degrees { turn_between(angle_of(from), angle_of(to)) }

test "angles are compared the short way round" {
  expect turn(359.9, 0.1) == 0.2 and turn(0.1, 359.9) == 0.2
  expect turn(180, each(-180, 180, 540)) == 0
  expect turn(20, 200) == 180 and turn(0, 190) == 170
}

test "each angle has the whole allowance, and exactly the allowance is within it" {
  corner = Aim { pan: 0.1, tilt: 359.9, roll: 0.1 }
  expect Aim {}.is_within(corner, 0.1)
  expect not Aim {}.is_within(
    each(Aim { pan: 0.100001 }, Aim { tilt: 359.899999 }, Aim { roll: 180 }),
    0.1,
  )

  expect corner.is_within(corner, 0) and Aim {}.is_within(Aim { roll: 180 }, 180)
}

test "an angle is a finite number, rounded to six places" {
  expect parse_angle("-12.5") == 347.5
  expect parse_angle("0.30000000000000004") == 0.3
  expect parse_angle("1e12") == 280 and parse_angle("+2.E0001") == 20
  expect parse_angle(each("-6.1e-17", "5e-7", "359.9999995", "0e9999", "1e-99999999999999999999"))
    == 0
  expect parse_angle(each("0.0000015", "0.0000025", "360000000000.00000150001")) == 0.000002
  expect parse_angle(each("", "n/a", "nan", "inf", "1e13", "1e999", "1,5", "3deg")) is none
}

test "any text is an angle if it's a coordinate" (text: Text) {
  expect (parse_angle(text) is none) == (geometry.parse_coordinate(text) is none)
}

type Places = Int where 0 <= it <= 12

test "an angle of up to 15 digits is rounded as a coordinate is" (digits: i32, places: Places) {
  text = each(decimal.text(digits, places), "{digits}e-{places}")
  coordinate = geometry.parse_coordinate(text) else panic("it's a small number")
  expect parse_angle(text) == angle_of(Degrees.units(coordinate.units))
}

test "whole turns don't change how an angle is read" (digits: i32, places: Places, turns: i32) {
  turned = i128(digits) + i128(turns) * i128(360 * 10.pow(places))
  expect parse_angle(decimal.text(turned, places)) == parse_angle(decimal.text(digits, places))
}
