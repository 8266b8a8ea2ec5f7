fn fit_afresh(tasks: [Task], room: [Int], placed: [Int] = []) -> List<Int>? {
  var effort = Effort(1_000_000)
  fit(tasks, room, placed, edit effort)
}

fn is_fit(tasks: [Task], room: [Int], terms: [Int]) -> Bool {
  var load = List.filled(room.size, 0)
  for at, task in tasks {
    if (task.terms >> terms[at]) % 2 == 0 { return false }
    if task.follows.any(earlier => terms[earlier] >= terms[at]) { return false }
    load[terms[at]] += task.credits
    if load[terms[at]] > room[terms[at]] { return false }
  }

  true
}

type Three = Int where 1 <= it <= 3
type SomeTerms = u32 where 1 <= it <= 7
type Position = Int where 0 <= it < 5
data Drawn { credits: Three, terms: SomeTerms, follows: Position? }

test "five courses fit into three terms whenever some way of placing them does" (
  drawn: [Drawn; 5],
  extra_room: [Three; 3],
) {
  tasks = drawn.map(each => Task {
    credits: each.credits,
    terms: each.terms,
    follows: if each.follows is some(earlier) { [earlier] } else { [] },
  })

  room = extra_room.map(extra => 2 + extra)
  ways = List.filled_by(243, way => List.filled_by(5, at => way / 3.pow(at) % 3))
  match fit_afresh(tasks, room) {
    some(terms) => expect is_fit(tasks, room, terms)
    none => expect not ways.any(terms => is_fit(tasks, room, terms))
  }
}

test "courses stay where they were placed, unless a new one needs the room" {
  (any_term, second_term) = (Task { credits: 4, terms: 0b11 }, Task { credits: 4, terms: 0b10 })
  expect fit_afresh([any_term, any_term], [4, 4], placed: [1]) == some([1, 0])
  expect fit_afresh([any_term, second_term], [4, 4], placed: [1]) == some([0, 1])
}

test "fitting courses into terms gives up when its effort is spent" {
  // Each term has room for two of these, which the sum of the credits doesn't show.
  tasks = List.filled(41, Task { credits: 3, terms: before(20) })
  var effort = Effort(100_000)
  expect fit(tasks, List.filled(20, 8), [], edit effort) is none
  expect effort.is_spent()
}
