test "a number is read in the ways that people write it" {
  expect parse_thousandths("12.35") == 12_350
  expect parse_thousandths("12,35") == 12_350
  expect parse_thousandths(" 047° ") == 47_000
  expect parse_thousandths("+05") == 5000
  expect parse_thousandths("−7.5") == -7500
  expect parse_thousandths(".005") == 5
}

test "anything else isn't a number" {
  text = each("", "-", ".", "1e2", "1.2.3", "12 m", "1 2", "1°30", "0.0001", "99999999999999999999")
  expect parse_thousandths(text) is none
}

test "each field has its own limits" {
  expect ["0.001", "2000"].all(text => Field.length.complaint(text) is none)
  expect ["0", "-1", "2000.001"].all(text => Field.length.complaint(text) is not none)
  expect ["000", "360"].all(text => Field.bearing.complaint(text) is none)
  expect ["-0.5", "360.5"].all(text => Field.bearing.complaint(text) is not none)
  expect ["-90", "+90"].all(text => Field.slope.complaint(text) is none)
  expect ["-90.5", "91"].all(text => Field.slope.complaint(text) is not none)
}

test "a complaint says what's wrong" {
  expect Field.length.complaint(" ") == "The length is missing."
  expect Field.slope.complaint("up") == "The slope has to be a number, with up to three decimals."
  expect Field.bearing.complaint("437") == "The bearing has to be from 0 to 360."
}
