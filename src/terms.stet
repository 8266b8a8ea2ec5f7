// The school's calendar.

// A school year, which goes by the calendar year that it begins in.
pub type Year = Int where 2000 <= it <= 2199

pub const terms_per_year = 3

// A term's place in its year.
pub type TermOfYear = Int where 1 <= it <= terms_per_year

// One term, written as its year and its place in that, as in "2027-1". The next term is 1 more.
pub type Term = distinct Int where 2000 * terms_per_year <= it < 2200 * terms_per_year

pub fn term_of(year: Year, place: TermOfYear) -> Term { Term(year * terms_per_year + place - 1) }

pub const end_of_calendar = term_of(2199, terms_per_year)

pub fn Term.year(self) -> Year {
  claim term_of(result, 1) <= self <= term_of(result, 3)

  Int(self) / terms_per_year
}

pub fn Term.place(self) -> TermOfYear {
  claim term_of(@year(), result) == self

  Int(self) % terms_per_year + 1
}

pub proof fn term_keeps_its_year_and_place(year: Year, place: TermOfYear) {
  claim term_of(year, place).year() == year and term_of(year, place).place() == place
}

// An earlier term is one in an earlier year, or earlier in the same year.
pub proof fn terms_follow_the_calendar(a: Term, b: Term) {
  claim (a < b) == (a.year() < b.year() or (a.year() == b.year() and a.place() < b.place()))
}

pub Term is Shown {
  fn text(self) -> Text { "{@year()}-{@place()}" }
}

pub Term is FromText {
  misfit = "must be a term, such as 2027-1"

  fn read(text: Str) -> Term? {
    if text.size != 6 or text[4] != '-' { return none }
    year = try Year.of(try text[..4].to_int())
    term_of(year, try TermOfYear.of(try text[5..].to_int()))
  }
}
