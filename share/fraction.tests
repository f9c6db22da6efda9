fn over(parts: Int, scale: Int) -> Fraction {
  Fraction { parts: Integer.from_int(parts), scale: Integer.from_int(scale) }
}

test "an amount is written as a whole number and a fraction in lowest terms" {
  expect over(0, 7).exact() == "0"
  expect over(300, 6).exact() == "50"
  expect over(8, 12).exact() == "2/3"
  expect over(200, 6).exact() == "33 1/3"
  expect over(25, 2).approximate() == 12.5
}

test "an amount is rounded to one decimal place, with halves up" {
  expect over(0, 7).rounded() == "0.0" and over(300, 6).rounded() == "50.0"
  expect over(200, 3).rounded() == "66.7" and over(100, 3).rounded() == "33.3"
  expect over(25, 4).rounded() == "6.3" and over(23, 20).rounded() == "1.2"
  expect over(1_999, 20).rounded() == "100.0"
  expect over(1, 20).rounded() == "0.1" and over(1, 21).rounded() == "less than 0.1"
}

test "rounding sees a difference that's too small for a float" {
  huge = Integer.from_int(10).pow(40)
  expect Fraction { parts: huge.mul_int(25).sub_int(1), scale: huge.mul_int(4) }.rounded() == "6.2"
  expect Fraction { parts: Integer.from_int(1), scale: huge }.rounded() == "less than 0.1"
}

test "a rounded amount is the nearest tenth, and only 0 reads as 0" (parts: u16, drawn: u16) {
  scale = Int(drawn) + 1
  written = over(parts, scale).rounded()
  if 0 < Int(parts) * 20 < scale {
    expect written == "less than 0.1"
  } else {
    tenths = written.replace(".", "").to_int() else never
    expect (2 * tenths - 1) * scale <= Int(parts) * 20 < (2 * tenths + 1) * scale
    expect written.cut('.').1?.size == 1 and (tenths == 0) == (parts == 0)
  }
}
