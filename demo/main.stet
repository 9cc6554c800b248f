// Copies a release to a small fleet. The branch office is reached through a gateway that has no use
// for the files itself, and the laptop isn't connected at all.

import spread { Limits, Link, Party, Problem }

const machines: List<Text> = ["build", "web1", "web2", "web3", "gateway", "branch", "laptop"]
const files: List<Text> = ["app", "assets", "config"]

fn fleet() -> Problem {
  everything: List<Int> = [0, 1, 2]
  pairs = [(0, 1), (0, 2), (0, 3), (1, 2), (1, 3), (2, 3), (3, 4)]
  var links = pairs.map(((from, to)) => Link { from, to })
  links.push(Link { from: 4, to: 5, is_one_way: true })

  Problem {
    parties: [
      Party { holds: everything, limits: Limits { sends: 2 } },
      Party { needs: everything },
      Party { needs: everything },
      Party { needs: everything },
      Party { limits: Limits { total: 1 } },
      Party { needs: [0, 2] },
      Party { needs: [2] },
    ],
    links,
  }
}

fn main() {
  plan = spread.plan(fleet())
  for index, round in plan.rounds {
    Console.print("Round {index + 1}")
    for each in round {
      Console.print("  {machines[each.from]} sends {files[each.piece]} to {machines[each.to]}")
    }
  }

  for need in plan.unreachable {
    Console.print("{machines[need.party]} can't get {files[need.piece]}")
  }

  Console.print("{plan.rounds.size} rounds. No schedule takes fewer than {plan.lower_bound}.")
}
