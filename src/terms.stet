// The school's calendar.

// A school year, which goes by the calendar year that it begins in.
pub type Year = Int where 2000 <= it <= 2199

pub const terms_per_year = 3

// A term's place in its year.
pub type TermOfYear = Int where 1 <= it <= terms_per_year
