// A slow model, which tells whether an apprentice can finish by trying everything. It shares no
// code with the planner.
import ./apprentice { Apprentice }
import ./catalog { Catalog, Code, Course }
import ./school { Run }
import ./terms { Term, term_of }

// The only courses that it knows of.
pub const all_codes: List<Code> = ["A", "B", "C", "D", "E", "F", "G", "H"]

// The model numbers terms from 0 for 2026-1, and has an edition for each year from then on.
pub data Model { editions: [Catalog], extra_runs: [Run], who: read Apprentice }

pub fn number_of(term: Term) -> Int { Int(term) - Int(term_of(2026, 1)) }

pub fn Model.taught(self, code: Code, term: Int) -> Course? {
  edition = @editions[min(term / 3, @editions.size - 1)]
  found = try edition.courses.get(code)
  is_running = if found.retired {
    edition.last_runs.get(code) is some(last) and number_of(last) == term
  } else {
    found.terms.has(term % 3 + 1)
  }

  is_extra = @extra_runs.any(run => run.course == code and number_of(run.term) == term)
  if is_running or is_extra { found } else { none }
}

fn Model.stands_for(self, taken: Code, wanted: Code) -> Bool {
  taken == wanted
    or @editions.any(
      edition => edition.equivalents.get(taken) is some(others) and others.has(wanted)
    )
}

// Works out each set of courses that could be held after each term, and then tries to spend it.
// Every pass is from before `now`.
pub fn Model.can_finish(self, now: Term) -> Bool {
  var reachable: Set<List<Code>> = Set.of([@who.passes.keys().sorted()])
  for term in number_of(max(now, @who.first_term))..=number_of(@who.last_term) {
    for held in reachable.keys() { reachable.extend(@ways_on_from(held, term)) }
  }

  owed = @owed()
  reachable.any(held => @can_spend(held, owed, []))
}

fn Model.owed(self) -> List<Int> {
  own = @editions[@who.edition - 2026]
  own.programs[@who.program].requirements.map(required => {
    required.credits else required.courses.sum(code => Int(own.courses[code].credits))
  })
}

fn Model.ways_on_from(self, held: [Code], term: Int) -> List<List<Code>> {
  var ways: List<(List<Code>, Int)> = [(copy held, @who.max_credits_per_term)]
  for code in all_codes {
    if held.has(code) { continue }
    offered = @taught(code, term) else continue
    if not offered.prerequisites.all(needed => held.any(taken => @stands_for(taken, needed))) {
      continue
    }

    for (codes, room) in copy ways {
      if offered.credits <= room {
        ways.push(((codes + [code]).sorted(), room - offered.credits))
      }
    }
  }

  ways.map(way => copy way.0)
}

fn Model.can_spend(self, held: [Code], owed: [Int], counted: [Code]) -> Bool {
  code = held.first() else return owed.all(credits => credits <= 0)
  own = @editions[@who.edition - 2026]
  for position, required in own.programs[@who.program].requirements {
    for listed in required.courses {
      if counted.has(listed) or not @stands_for(code, listed) { continue }
      var left = copy owed
      left[position] -= own.courses[listed].credits
      if @can_spend(held[1..], left, counted + [listed]) { return true }
    }
  }

  @can_spend(held[1..], owed, counted)
}

// Whether they could finish if the newest edition gave a run, in whichever term suited them, to
// each retired course that has none ahead.
pub fn Model.can_finish_with_more_runs(self, now: Term) -> Bool {
  var editions = copy @editions
  edit newest = editions[editions.size - 1]
  for code in newest.courses.keys() {
    has_run = newest.last_runs.get(code) is some(last) and last >= now
    if newest.courses[code].retired and not has_run {
      newest.courses[code] = Course { ..newest.courses[code], retired: false, terms: [1, 2, 3] }
    }
  }

  Model { ..self, editions }.can_finish(now)
}

// A newcomer has room for all of these courses in any term, so they take each as soon as they can.
pub fn Model.can_newcomer_finish(self) -> Bool {
  own = @editions[@editions.size - 1]
  var held = List<Code>()
  for term in number_of(@who.first_term)..=number_of(@who.last_term) {
    before = copy held
    for code, offered in own.courses {
      is_ready =
        offered.prerequisites.all(needed => before.any(taken => @stands_for(taken, needed)))
      if is_ready and not offered.retired and offered.terms.has(term % 3 + 1) {
        held.push_unique(code)
      }
    }
  }

  @can_spend(held, @owed(), [])
}
