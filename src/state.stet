// The stored data, and the rules that every change to it has to pass.
import error
import server/saved_state { Tx }
import server/store
import ./apprentice { Apprentice, Exception }
import ./catalog { Catalog }
import ./roles
import ./school { School }
import ./terms { Term, Year }

data ApprenticeIndexes { status: store.Index<Text> }

ApprenticeIndexes is store.Indexes<Text, Apprentice> {
  fn add_keys(edit self, _id: Text, who: Apprentice) { @status.add(who.status.name) }
}

pub type State {
  pub term: Term? = none,
  pub drafts: store.Table<Year, Frozen<Catalog>> = store.Table(),
  pub editions: store.Table<Year, Frozen<Catalog>> = store.Table(),

  // An apprentice's id is that of their account.
  pub apprentices: store.Table<Text, Apprentice, store.InMemory, ApprenticeIndexes> = store.Table(),
  pub exceptions: store.Table<(Year, Text), Exception> = store.Table(),
}

pub State is store.Tables

pub const database = saved_state.Database<State>.new()

pub fn State.current_term(self) -> Term {
  @term else fail error.conflict("the current term hasn't been set", code: "no_term")
}

pub fn State.draft(self) -> Frozen<Catalog> {
  copy @drafts.all().values().first() else fail error.conflict("no draft is open", code: "no_draft")
}

pub fn State.latest_edition(self) -> Frozen<Catalog>? {
  copy @editions.all().reversed().limit(1).values().first()
}

pub fn State.school(self) -> School {
  School { editions: @editions.all().values(), term: @current_term() }
}

pub fn State.apprentice(self, id: Str) -> Apprentice { error.found(@apprentices.get(id)) }

pub State is saved_state.Stored {
  keeps_members = true

  fn rules(before: State, after: State, edit tx: Tx) {
    // A new table won't compile until it's listed here.
    State { term, drafts, editions, apprentices, exceptions } = after

    tx.guard_rule("there is one draft at a time", drafts.size() <= 1)

    stays_as_published = editions.all_old_rows(before.editions, _ => false)
    tx.guard_rule("a published edition never changes", stays_as_published)

    follows_latest = editions.all_changes(before.editions, (year, _, added) => {
      added is some(edition)
        and edition.year == year
        and (before.latest_edition() is not some(latest) or edition.can_follow(latest))
    })

    tx.guard_rule("an edition keeps the last one's courses and equivalents", follows_latest)

    keeps_promise = apprentices.all_changes(before.apprentices, (_, was, now) => match (was, now) {
      (some(a), some(b)) => a.edition == b.edition and a.program == b.program
      (none, some(new)) => editions.get(new.edition) is some(own) and own.programs.has(new.program)
      (_, none) => true
    })

    tx.guard_rule("an apprentice keeps the published program that they enrolled in", keeps_promise)

    is_for_draft =
      exceptions.all_changes(before.exceptions, ((year, _), _, _) => before.drafts.has(year))
    tx.guard_rule("only the draft's exceptions can change", is_for_draft)

    // A request may break these two, so they have a message and get 409.
    tx.guard_rule(
      "there are at most 5,000 current apprentices",
      apprentices.count_by(it => it.status, "current") <= 5_000,
      message: "There can be at most 5,000 current apprentices.",
    )

    tx.guard_rule(
      "an apprentice has at most 200 passes",
      apprentices.all_new_values(before.apprentices, who => who.passes.size, size => size <= 200),
      message: "An apprentice can have at most 200 passes.",
    )

    only_drafts = term == before.term
      and editions.all_changes(before.editions, (_, _, _) => false)
      and apprentices.all_changes(before.apprentices, (_, _, _) => false)
      and exceptions.all_changes(before.exceptions, (_, _, _) => false)

    tx.guard_rule(
      "only the coordinator changes anything but the draft",
      only_drafts or tx.role >= roles.coordinator,
    )
  }
}
