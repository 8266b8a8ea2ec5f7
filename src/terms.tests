test "a term reads back from its text" (year: Year, place: TermOfYear) {
  term = term_of(year, place)
  expect "{term}" == "{year}-{place}"
  expect Term.read("{term}") == term
}

test "a year's last term comes just before the next year's first" {
  expect term_of(2027, 3) + 1 == term_of(2028, 1)
}

test "text that isn't a year and a place in it isn't a term" {
  expect Term.read(each("", "2027", "2027-0", "2027-4", "1999-1", "2200-1", "2027-01", "20é-1"))
    is none
}
