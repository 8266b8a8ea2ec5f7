// The stored data, and the rules that every change to it has to pass.
import error
import server/http { Request, Response }
import server/saved_state { Tx }
import server/store
import server/verbs
import ./apprentice { Apprentice, Exception }
import ./candidate { Candidate }
import ./catalog { Catalog, Code }
import ./draft { Draft }
import ./plan { Plan }
import ./promises
import ./roles
import ./school { Run, School }
import ./terms { Term, TermOfYear, Year }

data ApprenticeIndexes { status: store.Index<Text> }

ApprenticeIndexes is store.Indexes<Text, Apprentice> {
  fn add_keys(edit self, _id: Text, who: Apprentice) { @status.add(who.status.name) }
}

// The plans that an apprentice may be following, from the oldest. They're frozen so that a check,
// which holds everyone's, doesn't copy them.
pub data GivenPlans { plans: List<Frozen<Plan>> }

pub GivenPlans is store.Row {
  version = 2
  fn upgrade(take released: Plan) -> GivenPlans { GivenPlans { plans: [Frozen.of(released)] } }
}

// An extra run is all in its key, which puts them in order of term and then code.
pub type RunKey = (Year, TermOfYear, Code)
pub data Scheduled {}

pub fn key_of(run: Run) -> RunKey { (run.term.year(), run.term.place(), run.course) }

pub fn run_of(key: RunKey) -> Run { Run { course: key.2, term: terms.term_of(key.0, key.1) } }

pub type State {
  // This goes up with every change, so that a check can tell if it's out of date.
  pub readonly revision: Int = 0,

  pub term: Term? = none,
  pub draft: Draft = Draft(),
  pub editions: store.Table<Year, Frozen<Catalog>> = store.Table(),

  // An apprentice's id is that of their account.
  pub apprentices: store.Table<Text, Apprentice, store.InMemory, ApprenticeIndexes> = store.Table(),
  pub exceptions: store.Table<(Year, Text), Exception> = store.Table(),

  // A release leaves each apprentice just its own plan, and a pass keeps the one that it follows.
  pub plans: store.Table<Text, GivenPlans> = store.Table(),

  pub extra_runs: store.Table<RunKey, Scheduled> = store.Table(),
}

pub State is store.Tables

// What the promises rely on in the stored catalogs. `State.rules` proves that each change keeps it.
pub spec fn State.is_valid(self) -> Bool {
  @draft.is_valid() and every year: Year {
    if @editions.row(year) is some(edition) {
      edition.year == year
        and edition.pairs_both_ways()
        and @draft.can_follow(edition)
        and every later: Year {
          if later > year and @editions.row(later) is some(next) { next.keeps_all_of(edition) }
        }
    }
  }
}

pub proof fn new_state_is_valid() { claim State {}.is_valid() }

// So no saved editions can make `State.school` panic.
pub proof fn valid_editions_are_in_order(state: State) {
  require state.is_valid()
  claim if state.editions.all().values() returns editions { school.are_in_order(editions) }

  rows = state.editions.entries()
  prove every i in 0..rows.size { rows[i].1.year == rows[i].0 }
  prove every j in 0..rows.size {
    every i in 0..j { rows[i].0 < rows[j].0 }
  }

  prove if state.editions.all().values() returns editions {
    editions.size == rows.size and every i in 0..rows.size { editions[i].year == rows[i].0 }
  }
}

pub const database = saved_state.Database<State>.new()

// Makes a change for one of the staff. The route has already admitted them, but a proof only knows
// the role that the change itself has tested.
pub inline fn write_as<least>(
  by: verbs.HasRole<Text, least>,
  request: Request,
  change: fn(edit State, edit Tx) -> Response fails error.Error,
) -> Response {
  database.write(request, by.caller, (state, tx) => {
    if tx.role < least { fail error.forbidden() }
    change(edit state, edit tx)
  })
}

pub fn State.current_term(self) -> Term {
  @term else fail error.conflict("the current term hasn't been set", code: "no_term")
}

fn no_draft() -> error.Error { error.conflict("no draft is open", code: "no_draft") }

pub fn State.draft_year(self) -> Year { @draft.year() else fail no_draft() }

pub fn State.whole_draft(self) -> Catalog { @draft.load() else fail no_draft() }

fn State.latest_year(self) -> Year? {
  claim if result is some(year) { @editions.row(year) is not none }
  claim every other: Year {
    if @editions.row(other) is not none { result is some(year) and year >= other }
  }

  @editions.all().keys().last()
}

pub fn State.latest_edition(self) -> Frozen<Catalog>? { @editions.get(try @latest_year()) }

pub fn State.school(self) -> School { @school_in(@current_term()) }

fn State.school_in(self, now: Term) -> School {
  runs = @extra_runs.all().from((now.year(), now.place())).keys().map(key => run_of(key))
  School { editions: @editions.all().values(), term: now, extra_runs: Map() }.with_runs(runs)
}

pub fn State.is_scheduled(self, run: Run) -> Bool { @extra_runs.has(key_of(run)) }

pub fn State.apprentice(self, id: Str) -> Apprentice { error.found(@apprentices.get(id)) }

fn State.has_program_of(self, who: Apprentice) -> Bool {
  @editions.get(who.edition) is some(own) and own.programs.has(who.program)
}

pub fn State.plans_of(self, id: Str) -> List<Frozen<Plan>> { @plans.get(id)?.plans else [] }

pub inline fn State.current_ids(self) -> List<Text> {
  @apprentices.all_with_key(it => it.status, "current").keys()
}

// The current apprentices, and whether each has an exception for this year's edition.
pub fn State.candidates(self, year: Year?) -> List<Candidate> {
  @current_ids().map(id => Candidate {
    id,
    who: @apprentice(id),
    earlier: @plans_of(id),
    has_exception: year is some(excused) and @exceptions.has((excused, id)),
  })
}

// Each current apprentice has an exception for this year, or a plan that holds in this school.
pub spec fn State.provides_for_everyone(self, school: School, year: Year) -> Bool {
  every id: Text {
    if @apprentices.row(id) is some(who) and who.status is :current {
      @exceptions.row((year, id)) is not none
        or (@plans.row(id)?.plans is some([found]) and promises.are_kept(school, who, found))
    }
  }
}

// Whether the edition of this year may be released, with the plans and exceptions that are here.
fn State.covers_everyone(self, year: Year) -> Bool {
  claim result == (@term is some(now) and @provides_for_everyone(@school_in(now), year))

  school = @school_in(@term else return false)
  for id in @current_ids() {
    if @exceptions.has((year, id)) { continue }
    who = @apprentices.get(id) else return false
    [found] = @plans_of(id) else return false
    if not found.is_valid(school, who) { return false }
  }

  true
}

inline fn State.differs_only_in_draft(self, before: State) -> Bool {
  // A new table won't compile until it's listed here.
  State { revision: _, term, draft: _, editions, apprentices, exceptions, plans, extra_runs } = self
  term == before.term
    and editions.all_changes(before.editions, (_, _, _) => false)
    and apprentices.all_changes(before.apprentices, (_, _, _) => false)
    and exceptions.all_changes(before.exceptions, (_, _, _) => false)
    and plans.all_changes(before.plans, (_, _, _) => false)
    and extra_runs.all_changes(before.extra_runs, (_, _, _) => false)
}

pub State is saved_state.Stored {
  keeps_members = true

  fn add_to_change(before: State, edit after: State, edit _tx: Tx) {
    has_same_draft = after.draft.is_same_as(before.draft)
    if not (has_same_draft and after.differs_only_in_draft(before)) { after.revision += 1 }
  }

  fn rules(before: State, after: State, edit tx: Tx) {
    // A new table won't compile until it's listed here.
    State {
      revision: _,
      term: _,
      draft: _,
      editions,
      apprentices,
      exceptions,
      plans: _,
      extra_runs,
    } = after

    stays_as_published = editions.all_old_rows(before.editions, _ => false)
    kept_stays_as_published = tx.keeps_rule("a published edition never changes", stays_as_published)
    proved require kept_stays_as_published

    follows_latest = editions.all_changes(before.editions, (year, _, added) => {
      added is some(edition)
        and edition.year == year
        and (before.latest_edition() is not some(latest) or edition.can_follow(latest))
    })

    tx.guard_rule("an edition keeps the last one's courses and equivalents", follows_latest)

    is_covered = editions.all_changes(before.editions, (year, _, _) => after.covers_everyone(year))
    kept_is_covered = tx.keeps_rule(
      "a release gives each current apprentice a verified plan or an exception",
      is_covered,
    )
    proved require kept_is_covered

    keeps_promise = apprentices.all_changes(before.apprentices, (_, was, now) => match (was, now) {
      (some(a), some(b)) =>
        a.edition == b.edition and (a.program == b.program or after.has_program_of(b))
      (none, some(new)) => after.has_program_of(new)
      (_, none) => true
    })

    tx.guard_rule("an apprentice keeps their edition, and is in one of its programs", keeps_promise)

    keeps_passes = apprentices.all_changes(before.apprentices, (_, was, now) => match (was, now) {
      (some(a), some(b)) => a.program == b.program or a.passes == b.passes
      else => true
    })

    kept_passes = tx.keeps_rule("a transfer never loses or changes a pass", keeps_passes)
    proved require kept_passes

    is_for_draft =
      exceptions.all_changes(before.exceptions, ((year, _), _, _) => before.draft.year() == year)
    kept_is_for_draft = tx.keeps_rule("only the draft's exceptions can change", is_for_draft)
    proved require kept_is_for_draft

    is_ahead = extra_runs.all_changes(before.extra_runs, (key, _, _) => {
      before.term is some(now) and run_of(key).term >= now
    })

    kept_is_ahead = tx.keeps_rule("the extra runs of past terms never change", is_ahead)
    proved require kept_is_ahead

    // A request may break these two, so they have a message and get 409.
    tx.guard_rule(
      "there are at most 5,000 current apprentices",
      apprentices.count_by(it => it.status, "current") <= 5_000,
      message: "There can be at most 5,000 current apprentices.",
    )

    tx.guard_rule(
      "an apprentice has at most 200 passes",
      apprentices.all_new_values(before.apprentices, who => who.passes.size, size => size <= 200),
      message: "An apprentice can have at most 200 passes.",
    )

    is_coordinator = tx.role >= roles.coordinator
    by_coordinator = is_coordinator or after.differs_only_in_draft(before)
    kept_by_coordinator =
      tx.keeps_rule("only the coordinator changes anything but the draft", by_coordinator)
    proved require kept_by_coordinator

    opened_by_coordinator = is_coordinator or after.draft.year() == before.draft.year()
    kept_opened_by_coordinator =
      tx.keeps_rule("only the coordinator opens or discards a draft", opened_by_coordinator)
    proved require kept_opened_by_coordinator

    drafted_by_staff = tx.role >= roles.instructor or after.draft.is_same_as(before.draft)
    kept_drafted_by_staff = tx.keeps_rule("only the staff change the draft", drafted_by_staff)
    proved require kept_drafted_by_staff

    if not tx.skips_proof {
      proved require if before.is_valid() { after.is_valid() }
      proved require if before.is_valid() { follows_latest }
      proved require if before.is_valid() { keeps_promise }
    }
  }
}
