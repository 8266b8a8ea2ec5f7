// A current apprentice, as the jobs that plan for everyone see them.
import ./apprentice { Apprentice }
import ./plan { Plan }

// `earlier` has the plans that they were given before, from the oldest.
pub data Candidate { id: Text, who: Apprentice, earlier: List<Frozen<Plan>>, has_exception: Bool }
