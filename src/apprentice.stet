// What the school records about an apprentice.
import json { Json }
import unicode
import ./catalog { Code, Credits }
import ./terms { Term, Year }

// The most terms that an apprenticeship can span.
pub const max_terms = 30

pub type Status = current | completed | withdrawn

// `credits` is the course's part of that term's workload.
pub data Pass is Json { term: Term, credits: Credits }

pub data Apprentice {
  name: Text,
  program: Code,
  edition: Year,
  first_term: Term,
  last_term: Term,
  max_credits_per_term: Credits,
  status: Status = :current,
  passes: Map<Code, Pass> = Map(),
} where is_span(first_term, last_term)

pub fn is_span(first: Term, last: Term) -> Bool { 0 <= Int(last) - Int(first) < max_terms }

pub fn latest_last_term(first: Term) -> Term {
  Term.of(Int(first) + max_terms - 1) else terms.end_of_calendar
}

pub type Reason = Text
  where it.size <= 2_000 and not unicode.trim(it).is_empty(),
    "must be given, in at most 2,000 bytes"

// The coordinator's record that one edition may be released without a plan for one apprentice.
pub data Exception is Json { reason: Reason, recorded_by: Text, recorded_at: Moment }
