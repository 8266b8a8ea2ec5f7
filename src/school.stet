// The editions, and which of them is in force in a term.
import ./catalog { Catalog }
import ./terms { Term }

// The editions are in order of their years. `term` is the current one.
pub data School { editions: List<Frozen<Catalog>>, term: Term }

// An edition is in force from the start of its year until that of the next edition's.
pub fn School.edition_in(self, term: Term) -> read Frozen<Catalog>? {
  @editions.last_where(edition => edition.year <= term.year())
}
