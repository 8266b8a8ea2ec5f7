// The routes that show an apprentice's plan.
import error
import json { Json }
import server/http { Request, SignedIn }
import server/verbs { Verbs }
import ./apprentice { Apprentice, Exception }
import ./catalog { Code, Credits, Title }
import ./effort { Effort, steps_per_search }
import ./plan { Plan }
import ./planner
import ./roles { Coordinator }
import ./school { School }
import ./state { database, State }
import ./terms { Term, Year }
import ./promises

pub fn add_routes(edit router: http.Router<Text>) {
  router.read("GET /me/plan", show_own)
  router.read("GET /apprentices/:id/plan", show)
}

fn show_own(caller: SignedIn<Text>, request: Request) -> PlanReply {
  database.read(request, state => reply_for(state, caller.id))
}

fn show(_: Coordinator, request: Request, id: Str) -> PlanReply {
  database.read(request, state => reply_for(state, id))
}

data PlanReply is Json {
  program: Code,
  edition: Year,
  plan: PlanView? = none,
  not_found: NotFound? = none,
  exception: Exception?,
}

data PlanView { terms: List<TermView>, requirements: List<RequirementView> }
data TermView { term: Term, courses: List<CourseView> }
data CourseView { code: Code, title: Title, credits: Credits, last_run: Bool }
data RequirementView { name: Title, credits: Int, met_by: List<UseView> }
data UseView { course: Code, counts_as: Code, credits: Credits, passed: Bool }

// Every reply that reports a failed search does it with this, so it always has the message.
pub type NotFound { message: Text, stuck_on: List<Code>? }
pub NotFound is Json

pub fn NotFound.new(take stuck_on: List<Code>?) -> NotFound {
  NotFound { message: "No plan was found. That doesn't mean that none exists.", stuck_on }
}

// The plan is verified again for each request, so it follows passes, failures and the passing
// terms.
fn reply_for(state: State, id: Str) -> PlanReply {
  (who, school) = (state.apprentice(id), state.school())
  var effort = Effort(steps_per_search)
  latest = state.latest_edition() else panic("an apprentice's edition is published")
  exception = state.exceptions.get((latest.year, id))
  var reply = PlanReply { program: who.program, edition: who.edition, exception }
  match planner.plan_for(school, who, state.plans.get(id), edit effort) {
    :planned(found) => reply.plan = view_of(school, who, found)
    :not_found(stuck_on) => reply.not_found = NotFound(stuck_on)
  }

  reply
}

fn view_of(school: School, who: Apprentice, found: Plan) -> PlanView {
  proved require promises.are_kept(school, who, found)

  PlanView { terms: terms_of(school, found), requirements: requirements_of(school, who, found) }
}

fn terms_of(school: School, found: Plan) -> List<TermView> {
  var views = List<TermView>()
  for (term, code) in found.terms.map((code, term) => (term, code)).sorted() {
    course = school.offering(code, term) else panic("a valid plan's courses run")
    if views.last()?.term != term { views.push(TermView { term, courses: [] }) }
    views[views.size - 1].courses.push(CourseView {
      code,
      title: course.title,
      credits: course.credits,
      last_run: course.retired,
    })
  }

  views
}

fn requirements_of(school: School, who: Apprentice, found: Plan) -> List<RequirementView> {
  own = school.edition(who.edition) else panic("an apprentice's edition is published")
  var views = own.programs[who.program].requirements.map(required => RequirementView {
    name: required.name,
    credits: own.credits_required(required),
    met_by: [],
  })

  for use in found.uses.sorted_by(use => use.counts_as[..]) {
    views[use.requirement].met_by.push(UseView {
      course: use.course,
      counts_as: use.counts_as,
      credits: own.credits_of(use.counts_as),
      passed: who.passes.has(use.course),
    })
  }

  views
}

type Answer = replied(PlanReply) | refused(error.Error)

fn answer_for(state: State, id: Str) -> Answer {
  :replied(reply_for(state, id) catch refusal { return :refused(refusal) })
}

// Another apprentice's record, plan or exception makes no difference to the reply for this one,
// even if that's a refusal. Nothing calls this, which is only here to be proved.
pub fn others_change_no_reply(
  edit state: State,
  id: Str,
  other: Str,
  record: Apprentice?,
  given: Plan?,
  year: Year,
  exception: Exception?,
) -> ProofOnly<Bool> fails nothing {
  claim result

  if other == id { return proof_only(true) }
  before = answer_for(state, id)
  if record is some(who) {
    state.apprentices.put(other, who)
  } else {
    state.apprentices.remove(other)
  }

  if given is some(found) { state.plans.put(other, found) } else { state.plans.remove(other) }
  if exception is some(recorded) {
    state.exceptions.put((year, other), recorded)
  } else {
    state.exceptions.remove((year, other))
  }

  after = answer_for(state, id)
  proof_only(identical(before, after))
}
