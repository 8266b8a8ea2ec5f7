// What a check of the draft tells its reader.
import json { Json }
import ./candidate { Candidate }
import ./catalog { Code }
import ./class_lists
import ./newcomer { StuckProgram }
import ./not_found { NotFound }
import ./planner { Outcome }
import ./release { Proposal }
import ./roles
import ./terms { Term, Year }

type Standing = planned | excepted | unresolved

table standing(outcome: Outcome, has_exception: Bool) -> Standing {
  :planned(_)   | _     => :planned
  :not_found(_) | true  => :excepted
  :not_found(_) | false => :unresolved
}

data Finding { id: Text, name: Text, edition: Year, standing: Standing, not_found: NotFound? }

// `planned_for` has the ids of the apprentices whose plans have it.
data LastRun { course: Code, term: Term, planned_for: List<Text>? }

data ProgramFinding { program: Code, not_found: NotFound }

pub type Report {
  year: Year,
  revision: Int,
  can_publish: Bool,
  last_runs: List<LastRun>,
  apprentices: List<Finding>,
  programs_without_plan: List<ProgramFinding>,
}

pub Report is Json

// Which courses someone is stuck on, or planned for, shows what they've passed. So only a reader
// who may see the records is told. What a newcomer is stuck on comes from nobody's record.
pub fn Report.new(
  role: Int,
  revision: Int,
  candidates: [Candidate],
  proposal: Proposal,
  stuck: [StuckProgram],
) -> Report {
  sees_records = role >= roles.coordinator
  findings = List.filled_by(candidates.size, at => {
    finding_for(candidates[at], proposal.outcomes[at], sees_records)
  })

  last_runs = proposal.edition.last_runs.map((course, term) => LastRun {
    course,
    term,
    planned_for: if sees_records {
      class_lists.of_last_run(course, term, candidates, proposal.outcomes)
    } else {
      none
    },
  })

  Report {
    year: proposal.edition.year,
    revision,
    can_publish: stuck.is_empty() and findings.all(finding => finding.standing is not :unresolved),
    last_runs,
    apprentices: findings,
    programs_without_plan: stuck.map(each => ProgramFinding {
      program: each.program,
      not_found: NotFound(each.stuck_on),
    }),
  }
}

fn finding_for(each: Candidate, outcome: Outcome, sees_records: Bool) -> Finding {
  Finding {
    id: each.id,
    name: each.who.name,
    edition: each.who.edition,
    standing: standing(outcome, each.has_exception),
    not_found: match outcome {
      :planned(_) => none
      :not_found(stuck_on) => NotFound(if sees_records { stuck_on } else { none })
    },
  }
}

// Of the apprentices, an instructor's report depends only on their ids, names, editions and
// standings, and on which last runs there are.
pub proof fn instructor_sees_no_records(
  revision: Int,
  these: [Candidate],
  those: [Candidate],
  one: Proposal,
  other: Proposal,
  stuck: [StuckProgram],
) {
  require one.edition.year == other.edition.year
  require identical(one.edition.last_runs, other.edition.last_runs)
  require these.size == those.size == one.outcomes.size == other.outcomes.size
  require every i in 0..these.size {
    these[i].id == those[i].id
      and these[i].who.name == those[i].who.name
      and these[i].who.edition == those[i].who.edition
      and standing(one.outcomes[i], these[i].has_exception)
        == standing(other.outcomes[i], those[i].has_exception)
  }

  claim if Report(roles.instructor, revision, these, one, stuck) returns first {
    if Report(roles.instructor, revision, those, other, stuck) returns second { first == second }
  }
}
