// The queues in which the routes that plan for every current apprentice wait for their turn.
import error
import server/http { SignedIn }
import server/slots
import ./state { database }

const time_limit = 600s

// Work that holds a slot may use 40 times `cpu` in all, so this lets it have the whole of its time.
// It still shares its core as it goes.
pub const limits = http.Options { time_limit, cpu: 15s, memory: 2 << 30 }

// A check can take most of a gigabyte, so each role makes one at a time. Instructors have a queue
// of their own, so they can't hold up a release.
pub fn in_turn<T: Owned>(caller: SignedIn<Text>, work: fn() -> T fails error.Error) -> T {
  in_queue("checks by role {caller.role}", 5m, caller, work)
}

// Runs are scheduled one at a time, since each changes the school that the next is tried in. They
// don't wait for checks, and aren't turned away before their own time is up.
pub fn in_turn_to_schedule<T>(caller: SignedIn<Text>, work: fn() -> T fails error.Error) -> T {
  in_queue("scheduling", time_limit, caller, work)
}

fn in_queue<T>(
  queue: Str,
  longest_wait: Duration,
  caller: SignedIn<Text>,
  work: fn() -> T fails error.Error,
) -> T {
  slots.run_when_free(queue, () => 1, longest_wait, () => {
    // The caller may have been removed while they waited.
    if database.members().get(caller.id) is none { fail error.forbidden() }
    work()
  }) else fail error.new(429, "too many checks are waiting, so try again later", code: "busy")
}
