// The stored data, and the rules that every change to it has to pass.
import error
import server/saved_state { Tx }
import server/store
import ./catalog { Catalog }
import ./roles
import ./terms { Term, Year }

pub type State {
  pub term: Term? = none,
  pub drafts: store.Table<Year, Frozen<Catalog>> = store.Table(),
  pub editions: store.Table<Year, Frozen<Catalog>> = store.Table(),
}

pub State is store.Tables

pub const database = saved_state.Database<State>.new()

pub fn State.current_term(self) -> Term {
  @term else fail error.conflict("the current term hasn't been set", code: "no_term")
}

pub fn State.draft(self) -> Frozen<Catalog> {
  copy @drafts.all().values().first() else fail error.conflict("no draft is open", code: "no_draft")
}

pub fn State.latest_edition(self) -> Frozen<Catalog>? {
  copy @editions.all().reversed().limit(1).values().first()
}

pub State is saved_state.Stored {
  keeps_members = true

  fn rules(before: State, after: State, edit tx: Tx) {
    // A new table won't compile until it's listed here.
    State { term, drafts, editions } = after

    tx.guard_rule("there is one draft at a time", drafts.size() <= 1)

    stays_as_published = editions.all_old_rows(before.editions, _ => false)
    tx.guard_rule("a published edition never changes", stays_as_published)

    follows_latest = editions.all_changes(before.editions, (year, _, added) => {
      added is some(edition)
        and edition.year == year
        and (before.latest_edition() is not some(latest) or edition.can_follow(latest))
    })

    tx.guard_rule("an edition keeps the last one's courses and equivalents", follows_latest)

    only_drafts = term == before.term and editions.all_changes(before.editions, (_, _, _) => false)
    tx.guard_rule(
      "only the coordinator changes anything but the draft",
      only_drafts or tx.role >= roles.coordinator,
    )
  }
}
