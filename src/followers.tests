// Random schools, and apprentices who follow their plans in them through the real server.
import random
import server/scenarios { TestClient }
import ./catalog { Catalog, Code, Prerequisites, Program, Terms }
import ./samples { course, requirement }
import ./scenes { record_pass }
import ./terms { Term }

pub const programs = 8

// Each program has two core courses, and two lists of electives that may overlap.
pub fn random_edition(edit rng: random.Rng) -> Catalog {
  var edition = Catalog { year: 2026 }
  codes = List.filled_by<Code>(14, at => "C{at}")
  for at, code in codes {
    var places: Terms = [1, 2, 3], needs: Prerequisites = []
    if rng.below(2) == 0 { places = [1 + rng.below(3)] }
    if at > 0 and rng.below(2) == 0 { needs = [codes[rng.below(at)]] }
    edition.courses[code] = course(places, needs, 1 + rng.below(4))
  }

  for number in 0..programs {
    var pool = copy codes
    rng.shuffle(edit pool)
    requirements: catalog.Requirements = [
      requirement(copy pool[..2]),
      requirement(copy pool[2..9], 3 + rng.below(5)),
      requirement(copy pool[7..], 3 + rng.below(5)),
    ]
    edition.programs["P{number}"] = Program { title: "A program", requirements }
  }

  edition
}

// `rest` is what's left of the plan that they're following, as in ["2026-2 C4", "2026-3 C1"].
pub data Follower { id: Text, rest: List<Text>? = none }

// Returns the plan that they're shown, which has to be the rest of theirs or have fewer courses.
fn Follower.look(self, cora: TestClient) -> List<Text> {
  reply = cora.get("/apprentices/{@id}/plan")
  if @rest is none and reply.contains("not_found") { return [] }
  shown = scenes.steps_in(reply)
  if @rest is some(rest) and shown.size >= rest.size { expect shown == rest }
  shown
}

// Has the passes for this term recorded in a random order. After each they look again, and may go
// by that plan from then on. Now and then they fail a course, and nothing more is promised.
pub fn Follower.study(edit self, cora: TestClient, term: Term, edit rng: random.Rng) {
  var is_choosing = true
  loop {
    shown = @look(cora)
    if is_choosing and shown.any(step => step.starts_with("{term}")) { @rest = shown }
    rest = copy @rest else return
    step = copy rng.choice(rest.filter(each => each.starts_with("{term}"))) else return
    if rng.below(12) == 0 {
      @rest = none
      return
    }

    expect record_pass(cora, @id, step.trim_prefix("{term} "), "{term}").status() == 204
    @rest = rest.filter(each => each != step)
    is_choosing = rng.below(2) == 0
  }
}
