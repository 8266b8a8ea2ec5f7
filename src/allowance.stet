// How much effort each job may spend, and why. Effort is counted in steps (src/effort.stet), so
// changing an amount here can change which plans are shown and which runs are chosen.
//
//   Job          May spend                                        When that's spent
//   A search     5 million, and a quarter more for each retry     It finds no plan.
//   A check      20 billion, and 5 billion more for class lists   It leaves people unresolved.
//   A review     20 billion, and 10 billion more for class lists  It lists more and offers less.
//   Cancelling   15 billion, and 100 million more in its change   It refuses.
//   Scheduling   Whatever it needs
//
// The last four are made of searches, whose retries come on top of these amounts. So does the one
// search that a check makes for a newcomer in each program.

// One search

// This is some milliseconds, so a plan can be found afresh whenever it's shown.
pub const search_before_retries = 5_000_000

// Trying the passes alone comes first, and has to leave most of the effort for adding courses.
pub fn passes_alone(left: Int) -> Int { left / 4 }

// Trying the passes alone and adding courses each get one retry if they run out, so a search can
// take half as long again. A retry is charged to no budget, or a few hard cases would use up the
// rations of the easy ones after them.
pub fn retry(left_for_search: Int) -> Int { left_for_search / 4 }

// How long one restart may go without getting further. It's short, so a retry has time for many.
pub fn restart_patience(retry_steps: Int) -> Int { retry_steps / 25 }

// One set of courses that's hard to fit into terms has to leave effort for trying other sets.
pub fn fitting_courses(left: Int) -> Int { left / 4 }

// Fitting a course around the others has to leave effort for fitting them all afresh.
pub fn fitting_around_placed(left: Int) -> Int { left / 2 }

// A plan is tried without each of its courses in turn, so no one try gets much.
pub fn dropping_a_course(left: Int) -> Int { left / 16 }

// Any job that makes many searches

// This is some tens of seconds at worst. It's enough for 5,000 plans of 200 courses, unless most of
// their prerequisites have equivalents. Tests pass a check or a review less in its place.
pub const planning_everyone = 20_000_000_000

// Once this much of a budget has gone, each search gets only a ration, so that a few hard cases
// can't leave nothing for the easy ones after them.
pub fn before_rationing(budget: Int) -> Int { budget / 4 }

// The three quarters that are left then pay for two more searches for everyone.
pub fn ration(budget: Int, apprentices: Size) -> Int {
  min(budget / (3 * max(apprentices, 1)), search_before_retries)
}

// A check, or the release that repeats it

// The class lists, which say whom each run is `planned_for`, get what's left. They also get some
// effort of their own, which choosing the runs can't use up.
pub fn check_class_lists(planning_steps: Int, left: Int) -> Int { left + planning_steps / 4 }

// A review

// The runs are looked for first, and have to leave some effort for the later last terms.
pub fn suggesting_runs(left: Int) -> Int { left - left / 8 }

// The trial only proposes runs, so it leaves as much again for judging them by the shown plans.
pub fn trial_of_runs(left: Int) -> Int { left / 2 }

// The class lists get effort of their own, so the remedies can't use it up. They need more than a
// check's, since they also follow what scheduling each run would keep.
pub fn review_class_lists(planning_steps: Int) -> Int { planning_steps / 2 }

// That can take searches for every run, so it gets just this part. The rest is for everyone's plan.
pub fn foreseeing_kept_plans(class_list_steps: Int) -> Int { class_list_steps / 3 }

// Cancelling or scheduling an extra run

// This is for all of the rounds before the change. Unlike a check's, these searches are never
// rationed, so cancelling takes as long with less effort.
pub const cancelling_before_change = planning_everyone / 4 * 3

// Other writers wait for a change, so it only has the effort for a few apprentices.
pub const cancelling_in_change = 20 * search_before_retries

// Scheduling may neither refuse nor lose a plan, so this is no limit. Each round counts its effort
// against this only to notice that many searches are failing, and then makes them in another order.
pub const scheduling_yardstick = cancelling_before_change
