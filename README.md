# spread
Plans who passes which piece to whom in each round, so that everyone soon has what they need when each party can only handle a few transfers at once. Use it to copy files across a fleet, or to lay out a phone tree. It only plans, and sends nothing itself.

Add it to a Stet program with `stet add DIR local/spread`, where DIR is this folder.

```stet
import local/spread { Link, Party, Problem }

fn main() {
  needer = Party { needs: [7] }
  plan = spread.plan(Problem {
    parties: [Party { holds: [7] }, needer, needer, needer],
    links: [Link { from: 0, to: 1 }, Link { from: 0, to: 2 }, Link { from: 2, to: 3 }],
  })

  for index, round in plan.rounds {
    for each in round { Console.print("round {index + 1}: {each.from} to {each.to}") }
  }

  for need in plan.unreachable { Console.print("{need.party} can't get piece {need.piece}") }
  Console.print("the fewest possible: {plan.is_optimal()}")
}
```
```text
round 1: 0 to 2
round 2: 0 to 1
round 2: 2 to 3
the fewest possible: true
```
demo/main.stet is a longer example, with names, several pieces and a relay.

## What goes in and comes out
| Type | What it holds |
|-|-|
| `Party` | The pieces that it `holds` and `needs`, and its `limits`. A party is known by its index in the list, and a piece by any number. |
| `Limits` | The most that a party `sends` and `receives` in a round (1 each by default), and optionally the `total` of both. `Limits { total: 1 }` is a person with a telephone. |
| `Link` | Two parties. It works both ways unless `is_one_way`. If it names a party that isn't there, `plan` fails with `UnknownParty`. |
| `Plan` | The `rounds` of transfers, the `unreachable` needs, and a `lower_bound` on the rounds of any schedule that meets the others. |
| `Options` | An optional second argument: the most `retries` and `steps` for the search, and its `seed`. The same input always gives the same plan. |

## How short is the plan?
- **One piece on a tree** or a forest takes the fewest rounds possible, with any holders, limits, one-way links and options, and the bound is that number. Only the links that could help have to form a forest: those on a path from a holder to a need that visits nobody twice, and no other holder.
- **Anything else is searched.** Each round matches senders to receivers, favoring rare pieces and distant needs. The search then replans with other weights until it reaches the lower bound, or has worked for about a second. It always finishes its first schedule, which takes longer than that for a large problem. Its plan may not be the shortest.

`is_optimal()` is true when the plan reaches the bound. A gap may be the plan's fault or the bound's, which is loose where many pieces share one bottleneck.

These come from bench/main.stet, on one core. One party starts with every piece, and all need them.

| Links | Parties | Pieces | Rounds | Bound | Seconds |
|-|-:|-:|-:|-:|-:|
| Everyone to everyone | 64 | 64 | 69 | 69 | 0.01 |
| Everyone to everyone | 1,000 | 100 | 110 | 109 | 2 |
| Everyone to everyone | 20 | 20,000 | 20,005 | 20,004 | 11 |
| Random, about 8 each | 1,000 | 1,000 | 1,026 | 1,009 | 3 |
| Random, about 8 each | 10,000 | 100 | 132 | 113 | 2 |
| One hub | 1,000 | 100 | 99,900 | 99,900 | 6 |
| One hub | 10,000 | 2 | 19,998 | 19,998 | 9 |
| A tree | 200 | 20 | 164 | 86 | 1 |
| A tree | 1,000,000 | 1 | 33 | 33 | 3 |

Memory and time grow with parties times pieces, even if few need each piece. A search's time also grows with the square of the number of pieces, and of a hub's leaves, and those multiply: a hub that collects a piece from each leaf takes 5 s for 5,000 leaves, and 36 s for 10,000. `plan` panics if there are more than about 2^30 parties, or 2^29 two-way links.

With one piece, ruling out the cycles that can't help usually takes a few passes over the links. With very many holders, and one-way links that close many such cycles among linked parties, it can take a pass or two for each holder, and `steps` doesn't limit that. It took 5 to 9 s for 20,000 parties with 4,000 holders, 20 s for 100,000 with 1,000, and a minute for 50,000 with 10,000.

## How sure is it?
The claims are on `plan` in spread.stet, and planner/rules.stet defines their terms. They cover the calls that return, and rely on the claims of Stet's own libraries.

**Proved.**
- No schedule meets the needs that aren't named as unreachable in fewer rounds than `lower_bound`. That's any schedule that follows the links, keeps the limits and only sends what it has, for a problem of any size. So if `is_optimal()` is true, there's no shorter plan. For one piece on a tree, this proof starts from the tree that the planner picked out of the links, and it's checked on each such call that the tree has every link that could help.
- `plan` fails with `UnknownParty` only if a link names a party that isn't there, and never returns a plan for such a problem.

**Checked on every call.** `plan` checks its own answer, and would panic before returning a bad one. It's proved that an answer which passes keeps these rules:
- Every transfer follows a link, and nobody sends a piece before the round after receiving it.
- Nobody exceeds a limit, or receives a piece that they already have or are also getting from someone else.
- Every need is met or named as unreachable, and no schedule of any length could meet one that's named.
- Everyone who receives a piece needs it or passes it on.
- No round is empty. A round's transfers are in order of sender, receiver and piece, and the unreachable needs in order of party and piece, with no repeats.
- If all the needs are for one piece and the links form no cycle, the plan reaches the bound, and so takes the fewest rounds possible.

**Only tested.**
- That `plan` ends and doesn't panic, on generated problems, including trees of up to 400 parties.
- That a problem still counts as a tree if it has other pieces that don't move, or cycles that can't help, as NOTES.md defines that. The cycles are compared with following every path, for up to 20 parties, with any holders and one-way links.
- That the bound is of any use outside trees, since a bound of 0 would satisfy the proof. Tests give its value for familiar shapes, and compare it with each piece's distances and doubling for up to 40 parties.
- How short a searched plan is. The search finds the shortest for each of 1,400 small problems. bench/main.tests has a ceiling on the rounds for 11 fleets of 64 to 400 parties, with 20 to 300 pieces.
- That `steps` limits the search's time. test/search_time.stet times it on 37 fleets, and test/many_pieces.stet counts the steps for 25,600 pieces.
- That repeats in the input don't change the plan, and which link and party an `UnknownParty` names.
