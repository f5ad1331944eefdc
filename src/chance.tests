fn chance(part: Int, whole: Int) -> Chance {
  require 0 <= part <= whole, whole > 0

  Chance.new(Integer.from_int(part), Integer.from_int(whole))
}

test "a percentage is rounded to one place" {
  expect chance(2, 3).percent() == "66.7"
  expect chance(1, 200).percent() == "0.5"
}

test "only a certainty is printed as one" {
  expect [chance(0, 7).percent(), chance(7, 7).percent()] == ["0.0", "100.0"]
  expect [chance(1, 2000).percent(), chance(1999, 2000).percent()] == ["<0.1", ">99.9"]
}

test "rounded chances still total one, even on a half" {
  for part in 0..=4000 {
    expect chance(part, 4000).thousandths() + chance(4000 - part, 4000).thousandths() == 1000
  }
}

test "a fraction is in its lowest terms" {
  expect chance(18, 24).fraction() == "3/4"
  expect [chance(0, 24).fraction(), chance(24, 24).fraction()] == ["0/1", "1/1"]
}

test "chances that are exactly 5 points apart are within 5, and no further ones" {
  expect chance(1, 2).is_within(5, chance(each(9, 11), 20))
  expect not chance(1, 2).is_within(5, chance(each(449_999, 550_001), 1_000_000))
}
