fn read_as(written: Str) -> Text {
  possible_dates(written.char_list()).sorted().map(date => "{date}").join(" ")
}

test "a date is read in each order, with or without separators" {
  expect read_as(each("17051990", "05171990", "19900517", "17.5.1990", "5/17/1990", "1990-05-17"))
    == "1990-05-17"
}

expect read_as("17 05 90") == "1990-05-17 2090-05-17"
expect read_as("1_2_2003") == "2003-01-02 2003-02-01"
expect read_as("29022000") == "2000-02-29"

test "what isn't on the calendar isn't a date" {
  expect read_as(each("29021900", "31.04.1990", "00.01.1990", "13.13.1990", "1.1.1899", "1.1.2100"))
    == ""
}

test "what isn't written as a date isn't one" {
  expect read_as(each("", "-", "--", "17-05/1990", "17-051990", "1-1-1-90", "1.1.990", "1x1x90"))
    == ""
}
