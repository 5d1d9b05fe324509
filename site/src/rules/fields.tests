expect read_number("7,5") == 7.5
expect read_number(" -,5 ") == -0.5
expect read_number("+7.") == 7.0
expect read_number("1,000") == 1.0

test "only the whole of a text is read as a number" {
  text = each("1,000.5", "1,2,3", "7..5", "1o.5", "-4.000°", "1 000", "inf", "NaN", "-", ",", "")
  expect read_number(text) is none
}

test "a number goes to the nearest limit, however large it is" {
  angle = read_number("-" + "9".repeat(400)) else panic("a number")
  speed = read_number("1e999") else panic("a number")
  expect Aim.near(angle, speed) == Aim { angle: -36_000, speed: 19_000 }
}

test "every amount that a field can show reads back the same, with a point or a comma" {
  for field in Field.all {
    for thousandths in field.low..=field.high {
      aim = match field {
        :angle => Aim { angle: thousandths, speed: 2500 }
        :speed => Aim { angle: -14_000, speed: thousandths }
      }

      shown = Fields().text(field, aim)
      for text in [shown, shown.replace(".", ",")] {
        expect read_number(text).map(amount => field.adjusted(aim, amount)) == aim
      }
    }
  }
}
