test "a length is read in the usual ways" {
  for typed in ["80", " 80 min", "80m", "1:20", "01:20", "1h20", "1 H 20 min"] {
    expect parse_length(typed) == 80
  }
}

test "what's unclear or impossible is refused" {
  for typed in [
    "", "0", "-5", "1.20", "1:5", "1:75", ":20", "1 20", "24:01", "1441", "h", "99999999999999999h",
  ] {
    expect parse_length(typed) is none
  }
}

test "a length reads back as it was written" (minutes: Minutes) {
  expect parse_length(length_text(minutes)) == minutes
}

expect parse_length("2h") == 120
