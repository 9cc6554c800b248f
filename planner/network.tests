import ../spread { Link, Party }
import ../test/fleets { line }

fn in_line(take parties: List<Party>) -> Problem { Problem { links: line(parties.size), parties } }

test "a needer's distance is to the nearest holder" {
  holder = Party { holds: [7] }
  needer = Party { needs: [7] }
  network = Network.of(in_line([holder, Party {}, needer, needer, holder]))
  needers: List<Needer> = [Needer { party: 2, distance: 2 }, Needer { party: 3, distance: 1 }]
  expect network.pieces == [Piece { id: 7, holders: [0, 4], needers }]
}

test "repeats, links to oneself and needs that are already met are ignored" {
  var problem = in_line([Party { holds: [1, 1, 2], needs: [2] }, Party { needs: [1, 1] }])
  problem.links.extend([Link { from: 1, to: 0 }, Link { from: 1, to: 1 }])
  network = Network.of(problem)
  expect network.outgoing.to_lists() == [[1], [0]]
  expect network.pieces.size == 1 and network.pieces[0].needers.size == 1
}

test "a limit of 0 cuts off those beyond it" {
  limits = each(Limits { sends: 0 }, Limits { receives: 0 }, Limits { total: 0 })
  network = Network.of(in_line([Party { holds: [1] }, Party { limits }, Party { needs: [1] }]))
  expect network.unreachable == [Need { party: 2, piece: 1 }] and network.pieces.is_empty()
}

test "a piece can't go against a one-way link, or come from nobody" {
  network = Network.of(Problem {
    parties: [Party { needs: [9, 1] }, Party { holds: [1] }],
    links: [Link { from: 0, to: 1, is_one_way: true }],
  })

  expect network.unreachable == [Need { party: 0, piece: 1 }, Need { party: 0, piece: 9 }]
}

test "a link to a party that isn't there is refused" {
  party = each(-1, 2, Int.max_value())
  var problem = in_line([Party {}, Party {}])
  problem.links.push(Link { from: 0, to: party })
  expect Network.of(problem) fails UnknownParty { link: 1, .. }
}
