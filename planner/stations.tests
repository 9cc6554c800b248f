import ../spread { Group, Limits }
import ./shapes { broadcast, complete }

test "a party and a group with the same limits have room for the same transfers" {
  (total, load, can_send, can_receive) = each<(Size?, Load, Bool, Bool)>(
    (none, Load { sent: 1, received: 2 }, true, true),
    (none, Load { sent: 2 }, false, true),
    (none, Load { received: 3 }, true, false),
    (3, Load { sent: 1, received: 1 }, true, true),
    (3, Load { sent: 1, received: 2 }, false, false),
  )

  limits = Limits { sends: 2, receives: 3, total }
  var problem = broadcast(4, complete(4), 5, limits)
  problem.groups = [Group { members: [2, 3], limits }]
  network = Network.of(problem)
  station = each(Station.party(1), Station.group(0))
  expect has_room(network, station, load, :sending) == can_send
  expect has_room(network, station, load, :receiving) == can_receive
}
