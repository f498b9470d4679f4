fn hundredths_in(text: Str) -> Int? { Percent.read(text).map(percent => Int(percent.hundredths)) }

test "every percent from 10 to 1000 is read exactly, with two places, one or none" {
  for number in 0..=101_000 {
    (whole, tenth, hundredth) = (number / 100, number / 10 % 10, number % 10)
    expected: Int? = if 1000 <= number <= 100_000 { number } else { none }
    expect hundredths_in("{whole}.{tenth}{hundredth}") == expected
    if hundredth == 0 { expect hundredths_in("{whole}.{tenth}") == expected }
    if number % 100 == 0 { expect hundredths_in("{whole}") == expected }
  }
}

test "a percent is only digits, with at most two after a point" {
  expect hundredths_in("0125") == 12_500
  for text in [
    "", ".", ".50", "125.", "125.000", "133.333", "12.5.0", "125..", "+125", "-125", "125.-5",
    "125%", " 125", "125 ", "125. ", "1e2", "1_000", "1,000", "12,5", "0x7d", "nan", "inf", "١٢٥",
    "125.é", "18446744073709551741",
  ] {
    expect hundredths_in(text) == none
  }
}

test "a percent reads back as it's printed" (percent: Percent) {
  expect Percent.read("{percent}") == percent
}
