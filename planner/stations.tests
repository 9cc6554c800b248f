import ../spread { Group, Limits }
import ../test/fleets { broadcast, complete }

test "a party and a group with the same limits have room for the same transfers" {
  (total, sent, received, can_send, can_receive) = each<(Size?, Int, Int, Bool, Bool)>(
    (none, 1, 2, true, true),
    (none, 2, 0, false, true),
    (none, 0, 3, true, false),
    (3, 1, 1, true, true),
    (3, 1, 2, false, false),
  )

  limits = Limits { sends: 2, receives: 3, total }
  var problem = broadcast(4, complete(4), 5, limits)
  problem.groups = [Group { members: [2, 3], limits }]
  var spare = Spare.of(Network.of(problem), each(Station.party(1), Station.group(0)))
  for _ in 0..sent { spare.count(:sending, 1) }
  for _ in 0..received { spare.count(:receiving, 1) }
  expect spare.has_room(:sending) == can_send and spare.has_room(:receiving) == can_receive
}
