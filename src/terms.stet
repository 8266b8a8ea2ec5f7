// The school's calendar.

// A school year, which goes by the calendar year that it begins in.
pub type Year = Int where 2000 <= it <= 2199
