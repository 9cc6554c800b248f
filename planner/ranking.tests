// Updates a ranking with these priorities, and returns the parties that it asked about.
fn Ranking.update_with(edit self, priorities: [F64?]) -> List<Int> {
  var asked = List<Int>(), budget = Budget.new()
  @update(edit budget, (party, edit _) => {
    asked.push(party)
    priorities[party].map(priority => Rank { priority, urgency: 1 })
  })

  asked
}

test "a party keeps its rank until that's forgotten, and without one it waits to be woken" {
  var ranking = Ranking.new(3)
  for party in 0..3 { ranking.wake(party) }
  expect ranking.update_with([1.0, none, 2.0]) == [0, 1, 2] and ranking.waiting == [2, 0]

  ranking.forget(0)
  ranking.forget(1)
  expect ranking.update_with([3.0, 4.0, 5.0]) == [0] and ranking.waiting == [0, 2]

  ranking.wake(1)
  expect ranking.update_with([3.0, 4.0, 5.0]) == [1] and ranking.waiting == [1, 0, 2]
}
