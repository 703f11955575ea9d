fn written(dividend: Amount, divisor: Amount, unit: Unit) -> List<Text> {
  quotient = Quotient { dividend, divisor, unit }
  [quotient.rounded(), quotient.full(), quotient.plain()]
}

test "the table has one decimal place, and the rest have up to four" {
  expect written(200, 1150, :percentage) == ["17.4%", "17.3913%", "17.3913"]
  expect written(-150, 850, :percentage) == ["−17.6%", "−17.6471%", "-17.6471"]
  expect written(22, 142, :percentage) == ["15.5%", "15.493%", "15.493"]
  expect written(1200, 100, :percentage) == ["1,200.0%", "1,200%", "1200"]
}

test "a half goes away from zero" {
  expect written(250, 200, :multiple) == ["1.3x", "1.25x", "1.25"]
  expect written(-250, 200, :multiple) == ["−1.3x", "−1.25x", "-1.25"]
  expect written(-5, 100_000, :multiple) == ["0.0x", "−0.0001x", "-0.0001"]
}

test "the table rounds the exact quotient, and not the four places" {
  expect written(124_996, 100_000, :multiple) == ["1.2x", "1.25x", "1.25"]
}

test "what rounds to zero has no sign" {
  expect written(each(0, -4, 4), 100_000, :multiple) == ["0.0x", "0x", "0"]
}

test "the largest amount that can be pasted is divided by the smallest" {
  largest = i128(Int.max_value()) * amounts.power_of_ten(11)
  expect written(largest, 1, :percentage)[2] == "{largest}00"
  expect written(largest - 1, largest, :percentage)[2] == "100"
}
