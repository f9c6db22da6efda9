fn over(parts: Int, scale: Int) -> Fraction {
  Fraction { parts: Integer.from_int(parts), scale: Integer.from_int(scale) }
}

test "an amount is written as a whole number and a fraction in lowest terms" {
  expect over(0, 7).exact() == "0"
  expect over(300, 6).exact() == "50"
  expect over(8, 12).exact() == "2/3"
  expect over(200, 6).exact() == "33 1/3"
  expect over(25, 2).approximate() == 12.5
}
