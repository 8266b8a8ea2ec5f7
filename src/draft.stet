// The open draft, if there is one. Its courses and programs have a row each, since a change writes
// the whole of every row that it touches, and a whole catalog can take megabytes.
import server/store
import ./catalog { Catalog, Code, Course, Program }
import ./terms { Year }

pub type Draft {
  outlines: store.Table<Year, Catalog> = store.Table(),  // the rest of it, in at most one row
  courses: store.Table<Text, Course> = store.Table(),
  programs: store.Table<Text, Program> = store.Table(),
}

pub Draft is store.Tables

pub fn Draft.new() -> Draft { Draft {} }

// There's at most one draft, and it has each pair of equivalents in both directions.
pub spec fn Draft.is_valid(self) -> Bool {
  every year: Year {
    if @outlines.row(year) is some(outline) {
      outline.pairs_both_ways()
        and every other: Year { other == year or @outlines.row(other) is none }
    }
  }
}

// If there's a draft, it's for a later year than this edition, and drops nothing from it.
pub spec fn Draft.can_follow(self, edition: Catalog) -> Bool {
  every year: Year {
    if @outlines.row(year) is some(outline) {
      year > edition.year and outline.keeps_pairs_of(edition) and every code: Code {
        if edition.courses.has(code) { @courses.row(code) is not none }
      }
    }
  }
}

pub fn Draft.year(self) -> Year? {
  claim if result is some(year) { @outlines.row(year) is not none }
  claim every other: Year {
    if @outlines.row(other) is not none { result is some(year) and year <= other }
  }

  @outlines.all().keys().first()
}

pub fn Draft.load(self) -> Catalog? {
  claim result?.year == @year()
  claim if result is some(loaded) {
    @outlines.row(loaded.year) is some(outline)
      and identical(loaded.equivalents, outline.equivalents)
      and every code: Code {
        if @courses.row(code) is not none { loaded.courses.has(code) }
      }
  }

  year = try @year()
  var whole = Catalog { ..try @outlines.get(year), year }
  for row in @courses.all() { whole.courses[row.key()] = row.value() }
  for row in @programs.all() { whole.programs[row.key()] = row.value() }
  whole
}

// Writes only the rows that differ.
pub fn Draft.save(edit self, whole: Catalog) {
  claim if @year() returns year { year == whole.year }
  claim if (old self).is_valid() {
    every other: Year { other == whole.year or @outlines.row(other) is none }
  }

  claim @outlines.row(whole.year) is some(saved)
    and saved.keeps_pairs_of(whole)
    and whole.keeps_pairs_of(saved)
  claim every code: Code {
    if whole.courses.has(code) { @courses.row(code) is not none }
  }

  if @year() != whole.year { @discard() }
  outline = Catalog { ..whole, courses: Map(), programs: Map() }
  if @outlines.get(whole.year) != outline { @outlines.put(whole.year, outline) }
  save_rows(edit @courses, whole.courses)
  save_rows(edit @programs, whole.programs)
}

fn save_rows<V: Copy + Owned + Equal>(edit rows: store.Table<Text, V>, wanted: Map<Code, V>) {
  claim every code: Code {
    if wanted.has(code) { rows.row(code) is not none }
  }

  for code in rows.all().keys() {
    if not wanted.has(code) { rows.remove(code) }
  }

  for code, value in wanted {
    if rows.get(code) != value { rows.put(code, value) }
  }
}

pub fn Draft.discard(edit self) {
  claim every year: Year { @outlines.row(year) is none }

  _ = @outlines.remove_range(:all)
  _ = @courses.remove_range(:all)
  _ = @programs.remove_range(:all)
}

pub fn Draft.is_same_as(self, before: Draft) -> Bool {
  Draft { outlines, courses, programs } = self
  outlines.all_changes(before.outlines, (_, _, _) => false)
    and courses.all_changes(before.courses, (_, _, _) => false)
    and programs.all_changes(before.programs, (_, _, _) => false)
}
