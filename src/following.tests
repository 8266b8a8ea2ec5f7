// Apprentices follow their plans through the real server, term after term, in random schools.
import json
import random
import server/scenarios { TestClient }
import ./apprentice { Pass }
import ./catalog { Catalog, Code, Prerequisites, Program, Terms }
import ./samples { course, requirement }
import ./scenes { amend, enroll, log_in, publish_editions, record_pass, restart, set_term }
import ./scenes { with_server }
import ./terms { Term, term_of }

with scenarios

const programs = 8

// Each program has two core courses, and two lists of electives that may overlap.
fn random_edition(edit rng: random.Rng) -> Catalog {
  var edition = Catalog { year: 2026 }
  codes = List.filled_by<Code>(14, at => "C{at}")
  for at, code in codes {
    var places: Terms = [1, 2, 3], needs: Prerequisites = []
    if rng.below(2) == 0 { places = [1 + rng.below(3)] }
    if at > 0 and rng.below(2) == 0 { needs = [codes[rng.below(at)]] }
    edition.courses[code] = course(places, needs, 1 + rng.below(4))
  }

  for number in 0..programs {
    var pool = copy codes
    rng.shuffle(edit pool)
    requirements: catalog.Requirements = [
      requirement(copy pool[..2]),
      requirement(copy pool[2..9], 3 + rng.below(5)),
      requirement(copy pool[7..], 3 + rng.below(5)),
    ]
    edition.programs["P{number}"] = Program { title: "A program", requirements }
  }

  edition
}

// `rest` is what's left of the plan that they're following, as in ["2026-2 C4", "2026-3 C1"].
data Follower { id: Text, rest: List<Text>? = none }

// Returns the plan that they're shown, which has to be the rest of theirs or have fewer courses.
fn Follower.look(self, cora: TestClient) -> List<Text> {
  reply = cora.get("/apprentices/{@id}/plan")
  if @rest is none and reply.contains("not_found") { return [] }
  shown = scenes.steps_in(reply)
  if @rest is some(rest) and shown.size >= rest.size { expect shown == rest }
  shown
}

// Has the passes for this term recorded in a random order. After each they look again, and may go
// by that plan from then on. Now and then they fail a course, and nothing more is promised.
fn Follower.study(edit self, cora: TestClient, term: Term, edit rng: random.Rng) {
  var is_choosing = true
  loop {
    shown = @look(cora)
    if is_choosing and shown.any(step => step.starts_with("{term}")) { @rest = shown }
    rest = copy @rest else return
    step = copy rng.choice(rest.filter(each => each.starts_with("{term}"))) else return
    if rng.below(12) == 0 {
      @rest = none
      return
    }

    expect record_pass(cora, @id, step.trim_prefix("{term} "), "{term}").status() == 204
    @rest = rest.filter(each => each != step)
    is_choosing = rng.below(2) == 0
  }
}

test "whoever passes just what a plan shows next sees the rest of it, or a plan with fewer courses" {
  set_time_limit(5m)
  seed = each(0..80)
  with_server(() => {
    var rng = random.new(seed)
    cora = log_in("cora")
    publish_editions(cora, [random_edition(edit rng)])
    var followers = List.filled_by(3 * programs, at => {
      invitation = enroll(cora, "a{at}", "2026-1", "2029-3", 4 + rng.below(6), "P{at % programs}")
      Follower { id: invitation.text_at("id") }
    })

    for offset in 0..9 {
      term = Term(Int(term_of(2026, 1)) + offset)
      set_term(cora, "{term}")
      if rng.below(3) == 0 { restart() }

      for edit follower in followers { follower.study(cora, term, edit rng) }
    }

    expect followers.count(follower => follower.rest is some([])) > followers.size / 2
  })
}

// Holds the plan that they're shown against the program in the catalog, which has no equivalents.
fn expect_plan_to_meet(program: Code, edition: Catalog, cora: TestClient, id: Str) {
  reply = cora.get("/apprentices/{id}/plan")
  passes = json.decode<Map<Code, Pass>>(cora.get("/apprentices/{id}").json_at("passes"))
  var unspent = Set.of(passes.keys())
  for step in scenes.steps_in(reply) {
    unspent.add(step.cut(' ').1 else panic("a step has a course"))
  }

  for position, required in edition.programs[program].requirements {
    at = "plan.requirements.{position}.met_by"
    var earned = 0
    for use in 0..reply.int_at("{at}.size") {
      code: Code = reply.text_at("{at}.{use}.course")
      expect required.courses.has(code) and unspent.swap_remove(code)
      earned += edition.courses[code].credits
    }

    expect earned
      >= (required.credits else required.courses.sum(code => edition.courses[code].credits))
  }
}

test "whoever transfers keeps their passes, and is shown only plans that meet the new program" {
  set_time_limit(5m)
  seed = each(0..20)
  with_server(() => {
    var rng = random.new(seed), plans_seen = 0
    cora = log_in("cora")
    edition = random_edition(edit rng)
    publish_editions(cora, [edition])
    ids = List.filled_by(programs, at => {
      enroll(cora, "a{at}", "2026-1", "2031-3", 4 + rng.below(6), "P{at}").text_at("id")
    })

    for offset in 0..6 {
      term = Term(Int(term_of(2026, 1)) + offset)
      set_term(cora, "{term}")
      for id in ids {
        var follower = Follower { id }
        follower.study(cora, term, edit rng)
        passes = cora.get("/apprentices/{id}").json_at("passes")
        program: Code = "P{rng.below(programs)}"
        reply = amend(cora, id, json.object().put("program", program).finish())
        expect reply.json_at("passes") == passes
        if scenes.plan_of(cora, id) is none { continue }
        expect_plan_to_meet(program, edition, cora, id)
        plans_seen += 1
      }
    }

    expect plans_seen > 3 * ids.size
  })
}
