// The routes that show an apprentice's plan.
import error
import json { Json }
import server/http { Request, SignedIn }
import server/verbs { Verbs }
import ./apprentice { Apprentice, Exception }
import ./catalog { Catalog, Code, Credits, Title }
import ./not_found { NotFound }
import ./plan { Plan, Use }
import ./planner
import ./roles { Coordinator }
import ./school { School }
import ./state { database, GivenPlans, State }
import ./terms { Term, Year }
import ./promises

pub fn add_routes(edit router: http.Router<Text>) {
  router.read("GET /me/plan", show_own)
  router.read("GET /apprentices/:id/plan", show)
}

fn show_own(caller: SignedIn<Text>, request: Request) -> PlanReply {
  database.read(request, state => reply_for(state, caller.id))
}

fn show(_: Coordinator, request: Request, id: Str) -> PlanReply {
  database.read(request, state => reply_for(state, id))
}

data PlanReply is Json {
  program: Code,
  edition: Year,
  plan: PlanView? = none,
  not_found: NotFound? = none,
  exception: Exception?,
}

data PlanView { terms: List<TermView>, requirements: List<RequirementView> }
data TermView { term: Term, courses: List<CourseView> }
data CourseView { code: Code, title: Title, credits: Credits, last_run: Bool, extra_run: Bool }
data RequirementView { name: Title, credits: Int, met_by: List<UseView> }
data UseView { course: Code, counts_as: Code, credits: Credits, passed: Bool }

// The plan is verified again for each request, so it follows passes, failures and the passing
// terms.
fn reply_for(state: State, id: Str) -> PlanReply {
  (who, school) = (state.apprentice(id), state.school())
  latest = state.latest_edition() else panic("an apprentice's edition is published")
  exception = state.exceptions.get((latest.year, id))
  var reply = PlanReply { program: who.program, edition: who.edition, exception }
  match planner.shown(school, who, state.plans_of(id)) {
    :planned(found) => reply.plan = view_of(school, who, found)
    :not_found(stuck_on) => reply.not_found = NotFound(stuck_on)
  }

  reply
}

fn view_of(school: School, who: Apprentice, found: Plan) -> PlanView {
  proved require promises.are_kept(school, who, found)
  claim shows_each_course_once(result.terms, found)
  claim school.edition(who.edition) is some(own)
    and own.programs.get(who.program) is some(program)
    and result.requirements.size == program.requirements.size
    and every position, view in result.requirements {
      view.name == program.requirements[position].name
        and view.credits == promises.owed(own, program.requirements[position])
        and shows_uses_for(position, view.met_by, found)
    }

  PlanView { terms: terms_of(school, found), requirements: requirements_of(school, who, found) }
}

// The terms are in order, none of the plan's is missing, and each has just its own courses.
spec fn shows_each_course_once(views: [TermView], found: Plan) -> Bool {
  (every j in 0..views.size {
    every i in 0..j { views[i].term < views[j].term }
  })
    and (every _, term in found.terms {
      any view in views { view.term == term }
    })
    and every view in views { shows_courses_in(view.term, view.courses, found) }
}

spec fn shows_courses_in(term: Term, views: [CourseView], found: Plan) -> Bool {
  (every j in 0..views.size {
    every i in 0..j { views[i].code != views[j].code }
  })
    and (every view in views { found.terms.get(view.code) == term })
    and every code, planned in found.terms {
      planned != term or any view in views { view.code == code }
    }
}

spec fn shows_uses_for(position: Int, views: [UseView], found: Plan) -> Bool {
  views.size == found.uses.count(use => use.requirement == position)
    and (every view in views {
      any use in found.uses { use.requirement == position and shows_use(view, use) }
    })
    and every use in found.uses {
      use.requirement != position or any view in views { shows_use(view, use) }
    }
}

spec fn shows_use(view: UseView, use: Use) -> Bool {
  view.course == use.course and view.counts_as == use.counts_as
}

fn terms_of(school: School, found: Plan) -> List<TermView> {
  claim shows_each_course_once(result, found)

  busy_terms(found).map(term => TermView { term, courses: courses_in(term, school, found) })
}

fn busy_terms(found: Plan) -> List<Term> {
  claim every j in 0..result.size {
    every i in 0..j { result[i] < result[j] }
  }

  claim every _, term in found.terms { result.has(term) }

  Set.of(found.terms.values()).keys().sorted()
}

fn courses_in(term: Term, school: School, found: Plan) -> List<CourseView> {
  claim shows_courses_in(term, result, found)

  codes_in(term, found).map(code => {
    course = school.offering(code, term) else panic("a valid plan's courses run")
    extra_run = not school.edition_runs(code, term)
    last_run = course.retired and not extra_run
    CourseView { code, title: course.title, credits: course.credits, last_run, extra_run }
  })
}

fn codes_in(term: Term, found: Plan) -> List<Code> {
  claim every j in 0..result.size {
    every i in 0..j { result[i] != result[j] }
  }

  claim every code in result { found.terms.get(code) == term }
  claim every code, planned in found.terms { planned != term or result.has(code) }

  found.terms.keys().filter(code => found.terms.get(code) == term).sorted()
}

fn requirements_of(school: School, who: Apprentice, found: Plan) -> List<RequirementView> {
  own = school.edition(who.edition) else panic("an apprentice's edition is published")
  required = own.programs[who.program].requirements
  List.filled_by(required.size, position => RequirementView {
    name: required[position].name,
    credits: own.credits_required(required[position]),
    met_by: uses_for(position, own, who, found),
  })
}

fn uses_for(position: Size, own: Catalog, who: Apprentice, found: Plan) -> List<UseView> {
  claim shows_uses_for(position, result, found)

  uses = found.uses.filter(use => use.requirement == position).sorted_by(use => use.counts_as[..])
  uses.map(use => UseView {
    course: use.course,
    counts_as: use.counts_as,
    credits: own.credits_of(use.counts_as),
    passed: who.passes.has(use.course),
  })
}

type Answer = replied(PlanReply) | refused(error.Error)

fn answer_for(state: State, id: Str) -> Answer {
  :replied(reply_for(state, id) catch refusal { return :refused(refusal) })
}

// Another apprentice's record, plan or exception makes no difference to the reply for this one,
// even if that's a refusal. Nothing calls this, which is only here to be proved.
pub fn others_change_no_reply(
  edit state: State,
  id: Str,
  other: Str,
  record: Apprentice?,
  given: GivenPlans?,
  year: Year,
  exception: Exception?,
) -> ProofOnly<Bool> fails nothing {
  claim result

  if other == id { return proof_only(true) }
  before = answer_for(state, id)
  if record is some(who) {
    state.apprentices.put(other, who)
  } else {
    state.apprentices.remove(other)
  }

  if given is some(found) { state.plans.put(other, found) } else { state.plans.remove(other) }
  if exception is some(recorded) {
    state.exceptions.put((year, other), recorded)
  } else {
    state.exceptions.remove((year, other))
  }

  after = answer_for(state, id)
  proof_only(identical(before, after))
}
