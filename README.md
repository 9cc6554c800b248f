# spread
Plans who passes which piece to whom in each round, so that everyone soon has what they need when each party can only handle a few transfers at once. Use it to copy files across a fleet, or to lay out a phone tree. It only plans, and sends nothing itself.

Add it to a Stet program with `stet add DIR local/spread`, where DIR is this folder.

```stet
import local/spread { Link, Party, Problem }

fn main() {
  needer = Party { needs: [7] }
  plan = spread.plan(Problem {
    parties: [Party { holds: [7] }, needer, needer, needer],
    links: [Link { from: 0, to: 1 }, Link { from: 0, to: 2 }, Link { from: 2, to: 3 }],
  })

  for index, round in plan.rounds {
    for each in round { Console.print("round {index + 1}: {each.from} to {each.to}") }
  }

  for need in plan.unreachable { Console.print("{need.party} can't get piece {need.piece}") }
  Console.print("the fewest possible: {plan.is_optimal()}")
}
```
```text
round 1: 0 to 2
round 2: 0 to 1
round 2: 2 to 3
the fewest possible: true
```
demo/main.stet is a longer example, with names, several pieces and a relay.

A piece may go through a party that doesn't need it. But if whoever sent it there has a link to the next party too, and the limits leave room in the round in which it's passed on, it goes straight and skips that go-between.

## Racks and sites
If all that enters or leaves some parties shares one uplink, make them a `Group`.

```stet
import local/spread { Group, Limits, Link, Party, Problem }

fn main() {
  // Six machines are all linked. The first has a piece, and the others need it.
  var parties = List.filled(6, Party { needs: [7] }), links = List<Link>()
  parties[0] = Party { holds: [7] }
  for from in 0..6 {
    for to in 0..from { links.push(Link { from, to }) }
  }

  // One rack's uplink carries a piece each way in a round, and the other's just one in all.
  groups: List<Group> = [
    Group { members: [0, 1, 2] },
    Group { members: [3, 4, 5], limits: Limits { total: 1 } },
  ]

  plan = spread.plan(Problem { parties, links, groups })
  for index, round in plan.rounds {
    for each in round { Console.print("round {index + 1}: {each.from} to {each.to}") }
  }
}
```
```text
round 1: 0 to 1
round 2: 0 to 5
round 2: 1 to 2
round 3: 0 to 4
round 3: 5 to 3
```
A site is just another group, with the members of all its racks. A transfer counts against every group that it leaves or enters, and no other. Only the rounds are made few, so a piece may cross an uplink again if there's room to spare, as it does here in round 3.

Leave out a group whose limits can never be reached. It restricts nothing, but it still steers the search, and may make the plan longer.

## What goes in and comes out
| Type | What it holds |
|-|-|
| `Party` | The pieces that it `holds` and `needs`, and its `limits`. A party is known by its index in the list, and a piece by any number. |
| `Limits` | The most that a party or a group `sends` and `receives` in a round (1 each by default), and optionally the `total` of both. `Limits { total: 1 }` is a person with a telephone. |
| `Link` | Two parties. It works both ways unless `is_one_way`. If it names a party that isn't there, `plan` fails with `UnknownParty`. |
| `Group` | Its `members`, and the `limits` on what they send to non-members and receive from them, all together. Groups may nest or overlap, and make no links. A limit of 0 closes the group's edge in that direction. If a member isn't there, and no link is bad, `plan` fails with an `UnknownParty` whose `group` is set and whose `link` is -1. |
| `Plan` | The `rounds` of transfers, the `unreachable` needs, and a `lower_bound` on the rounds of any schedule that meets the others. |
| `Options` | An optional second argument: the most `retries` and `steps` for the search, and its `seed`. The same input always gives the same plan. |

## How short is the plan?
- **One piece on a tree** or a forest takes the fewest rounds possible, with any holders, limits, one-way links and options, and the bound is that number. Only the links that could help have to form a forest: those on a path from a holder to a need that visits nobody twice, and no other holder. With groups, that's so if each has room for all those links at once, each used once in a direction that could help. If not, the problem may be searched.
- **Anything else is searched.** Each round matches senders to receivers, favoring rare pieces and distant needs. An uplink goes first to the pieces that have to cross it. A party or a group whose `total` makes it choose passes pieces on before it takes more, unless those are more urgent. Spare room carries pieces off the shortest routes too, unless that's a lot of work and shows no gain. The search then replans with other weights until it reaches the lower bound, or has worked for about a second. It always finishes its first schedule, which takes longer than that for a large problem, but it gives up a retry that runs out of steps. So the default retries at most about double the time, plus two seconds. Its plan may not be the shortest.

`is_optimal()` is true when the plan reaches the bound. A gap may be the plan's fault or the bound's, which is loose where many pieces share one bottleneck. The bound counts the pieces that have to enter and leave each group, but takes the groups one at a time.

These come from bench/main.stet, on one core. One party starts with every piece, and all need them.

| Links | Parties | Pieces | Rounds | Bound | Seconds |
|-|-:|-:|-:|-:|-:|
| Everyone to everyone | 64 | 64 | 69 | 69 | 0.01 |
| Everyone to everyone | 1,000 | 100 | 110 | 109 | 2 |
| Everyone to everyone | 20 | 20,000 | 20,005 | 20,004 | 11 |
| Random, about 8 each | 1,000 | 1,000 | 1,026 | 1,009 | 3 |
| Random, about 8 each | 10,000 | 100 | 132 | 113 | 2 |
| One hub | 1,000 | 100 | 99,900 | 99,900 | 6 |
| One hub | 10,000 | 2 | 19,998 | 19,998 | 9 |
| A tree | 200 | 20 | 164 | 86 | 1 |
| A tree | 1,000,000 | 1 | 33 | 33 | 3 |

These have groups, whose limits are for each direction. Everyone is linked to everyone, except in the last. They were timed on a slower machine, so the third row repeats a fleet from above.

| Groups | Parties | Pieces | Rounds | Bound | Seconds |
|-|-:|-:|-:|-:|-:|
| 10 racks, limit 1 | 200 | 40 | 52 | 47 | 0.5 |
| 10 racks, limit 2, in 2 sites, limit 1 | 200 | 40 | 51 | 47 | 0.5 |
| None | 1,000 | 100 | 110 | 109 | 6 |
| 25 racks, limit 2 | 1,000 | 100 | 115 | 109 | 5 |
| 25 racks, limit 2, in 5 sites, limit 1 | 1,000 | 100 | 125 | 109 | 7 |
| 250 racks, limit 2, with about 8 random links each, mostly in the rack | 10,000 | 100 | 129 | 113 | 5 |

Collecting a piece from each of 2,000 parties takes 1 to 2 s, whether all are linked or each has about 8 links. 200 pieces for 1,000 linked parties in 25 racks take 3 to 4 s, whether every limit is 1 or 100.

Memory and time grow with parties times pieces, even if few need each piece. A search's time also grows with the square of the number of pieces, and of a hub's leaves, and those multiply: a hub that collects a piece from each leaf takes 5 s for 5,000 leaves, and 36 s for 10,000. `plan` panics if there are more than about 2^30 parties, or 2^29 two-way links.

Time also grows with links times pieces. If 1,000 parties are all linked, sending 1,000 pieces to all of them takes 83 s, and naming 20,000 unreachable needs beside such a fleet takes 63 s.

With groups, memory also grows with groups times pieces, and time with the number of groups that a party is in. A narrow uplink is like a hub if the parties behind it can't pass pieces to each other. With a binary tree's leaves as one group, one piece took 11 s for 8,192 leaves, and hadn't finished after 150 s for 32,768.

With one piece, ruling out the cycles that can't help usually takes a few passes over the links. With very many holders, and one-way links that close many such cycles among linked parties, it can take a pass or two for each holder, and `steps` doesn't limit that. It took 5 to 9 s for 20,000 parties with 4,000 holders, 20 s for 100,000 with 1,000, and a minute for 50,000 with 10,000.

## How sure is it?
The claims are on `plan` in spread.stet, and planner/rules.stet defines their terms. They cover the calls that return, and rely on the claims of Stet's own libraries.

**Proved.**
- No schedule meets the needs that aren't named as unreachable in fewer rounds than `lower_bound`. That's any schedule that follows the links, keeps the parties' and the groups' limits and only sends what it has, for a problem of any size. So if `is_optimal()` is true, there's no shorter plan. For one piece on a tree, this proof starts from the tree that the planner picked out of the links, and it's checked on each such call that the tree has every link that could help.
- Skipping go-betweens never adds a round to the schedule that the search found. That claim is in planner/detours.stet.
- `plan` fails with `UnknownParty` only if a link or a group names a party that isn't there, and never returns a plan for such a problem.

**Checked on every call.** `plan` checks its own answer, and would panic before returning a bad one. It's proved that an answer which passes keeps these rules:
- Every transfer follows a link, and nobody sends a piece before the round after receiving it.
- Nobody exceeds a limit, or receives a piece that they already have or are also getting from someone else.
- No round sends more into or out of a group than its limits allow, so nothing ever leaves a group that sends 0.
- Every need is met or named as unreachable, and no schedule of any length could meet one that's named.
- Everyone who receives a piece needs it or passes it on.
- A piece skips a go-between wherever it can in the same round. Say that A sends it to B, who doesn't need it, and B passes it on to C. Then either no link leads from A to C, or A would break its own or a group's limit by sending it in B's place. So a plan may still have more transfers than it needs.
- No round is empty. A round's transfers are in order of sender, receiver and piece, and the unreachable needs in order of party and piece, with no repeats.
- If all the needs are for one piece and the links form a tree or a forest, the plan reaches the bound, and so takes the fewest rounds possible. Two different routes between the same parties don't make a tree, even if their links are one-way. With groups, each must have room for a transfer along every listed link at once, in each direction that no group closes.

**Only tested.**
- That `plan` ends and doesn't panic, on generated problems, including trees of up to 400 parties.
- That a problem still counts as a tree if it has other pieces that don't move, or cycles that can't help, as NOTES.md defines that. The cycles are compared with following every path, for up to 20 parties, with any holders and one-way links.
- That a tree is still exact if its groups only have room for the links that could help, for up to 20 parties.
- That the bound is of any use outside trees, since a bound of 0 would satisfy the proof. Tests give its value for familiar shapes, and compare it with each piece's distances and doubling for up to 40 parties. With groups, they compare it with what each uplink has to carry, and with the bound without the groups.
- How short a searched plan is. Nothing proves that it's near the shortest, so compare its rounds with `lower_bound`. The search finds the shortest for each of 2,800 small problems, half of them with groups. bench/main.tests has a ceiling on the rounds for 22 fleets of 64 to 400 parties, with 20 to 300 pieces, half of them with groups, and for four in the tables above. test/many_racks.stet has one for 1,000 parties in racks.
- That pieces follow each other closely through telephones, and through racks whose uplinks go one way at a time. On drawn lines of up to 40 telephones, with any options, the plan takes at most a round for each link and two for each piece after the first. Drawn grids, rings, trees and rows of racks are compared with a simple pipeline.
- That skipping go-betweens changes nothing else, so a schedule with none to skip stays as it is. It's compared with a model that skips one at a time, on those of 1,000 small problems that are searched.
- That `steps` limits the search's time. test/search_time.stet times it on 67 fleets, test/large_fleets.stet on two of 1,000 parties with the default steps, and test/many_pieces.stet counts the steps for 25,600 pieces.
- That idle parties cost little time. test/first_steps.stet counts the steps for 16 drawn fleets that collect or hand out a piece for each party, and test/large_fleets.stet times three more.
- That high limits add little time with racks. The same two scripts compare 8 drawn fleets, and one of 1,000 parties, with the same fleet at limits of 1.
- That repeats in the input, and groups of nobody or everybody, don't change the plan, and which link, group and party an `UnknownParty` names.
