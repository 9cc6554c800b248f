# spread
This package plans who passes which piece to whom in each round, so that everyone soon has what they need when each party can only handle a few transfers at once. Use it to copy files across a fleet, or to lay out a phone tree. It only plans, and sends nothing itself.

## Making a plan
In a Stet project, run `stet add DIR local/spread`, where DIR is this folder. Then put this in src/main.stet, and run `stet run src/main.stet`.

```stet
import local/spread { Link, Party, Problem }

fn main() {
  // Party 0 holds piece 7, and the other three need it.
  needer = Party { needs: [7] }
  plan = spread.plan(Problem {
    parties: [Party { holds: [7] }, needer, needer, needer],
    links: [Link { from: 0, to: 1 }, Link { from: 0, to: 2 }, Link { from: 2, to: 3 }],
  })

  for index, round in plan.rounds {
    for each in round { Console.print("round {index + 1}: {each.from} to {each.to}") }
  }

  for need in plan.unreachable { Console.print("{need.party} can't get piece {need.piece}") }
  Console.print("the fewest possible: {plan.is_optimal()}")
}
```
```text
round 1: 0 to 2
round 2: 0 to 1
round 2: 2 to 3
the fewest possible: true
```
demo/main.stet is a longer example, with names, several pieces and a gateway.

- A `Party` lists the pieces that it `holds` and `needs`, and may be asked to pass on others too. A party is known by its index in the list, and a piece by any number.
- A party's `Limits` say how many pieces it `sends` and `receives` in a round, which is 1 each by default. They may also give a `total` for both, so `Limits { total: 1 }` is a person with a telephone.
- A `Link` joins two parties, and works both ways unless it `is_one_way`. It has no limit of its own.
- The `Plan` has the `rounds` of transfers, each of which carries one piece. It also names the `unreachable` needs, and gives a `lower_bound` on the rounds of any schedule that meets the others.

If a link or a group names a party that isn't there, `plan` fails with `UnknownParty`. For a group, the failure's `group` is set and its `link` is -1.

## Racks and sites
If all that enters or leaves some parties shares one uplink, make them a `Group`. This problem has two racks of three.

```stet fragment
Problem {
  parties,
  links,
  groups: [Group { members: [0, 1, 2] }, Group { members: [3, 4, 5], limits: Limits { total: 1 } }],
}
```
A group has the same limits as a party, with the same defaults, but it makes no links, and holds and needs nothing. It sends each transfer from a member to a non-member, and receives each one the other way. A limit of 0 closes that direction, and a total of 0 closes both.

Groups may nest or overlap, so a site is just a group with the members of all its racks. A transfer counts against every group that it leaves or enters, and no other. Leave out a group whose limits can never be reached, since it still steers the search, and may make the plan longer.

## How short is the plan?
One piece on a tree or a forest takes the fewest rounds possible, unless a group is too narrow for it. Only the links that could help have to form the forest, and rule 7 in NOTES.md says which those are.

Anything else is searched, and its plan may not be the shortest. Each round matches senders to receivers, favoring rare pieces and distant needs. The search always finishes a first schedule. It then retries with other weights until it reaches the lower bound, or one of the limits in `Options`, which is an optional second argument of `plan`.

- `retries` is the most retries to make, and is 1,000 by default.
- `steps` limits the work. A step is a small piece of work, such as looking at one link or scoring one piece, and the default of 100 million takes about a second. No retry starts once the search has taken that many, and a retry is given up once the retries alone have.
- `seed` settles ties. Steps are counted and not timed, so the same problem and options always give the same plan.

`is_optimal()` is true when the plan reaches the bound. A gap may be the plan's fault or the bound's, which is loose where many pieces share one bottleneck, and takes the groups one at a time.

Only the number of rounds is made small. So a transfer may come later than it could have, and a piece may cross an uplink again if there's room to spare.

## What is proved, and what is only tested
The claims are on `plan` in spread.stet, and planner/rules.stet defines their terms. They cover the calls that return, and rely on the claims of Stet's own libraries.

**These are proved.**
- No schedule that follows the links, keeps the limits and only sends what it has can meet the reachable needs in fewer rounds than `lower_bound`. So if `is_optimal()` is true, there's no shorter plan. For one piece on a tree, this relies on a check, made on each such call, that the planner's tree has every link that could help.
- `plan` fails with `UnknownParty` only if a link or a group names a party that isn't there, and never returns a plan for such a problem.
- Skipping go-betweens never adds a round to the schedule that the search found. That claim is in planner/detours.stet.

**These are checked on every call.** `plan` checks its own answer, and would panic before returning a bad one. It's proved that an answer which passes keeps these rules.
- Every transfer follows a link, and nobody sends a piece before the round after receiving it.
- No party or group exceeds a limit, so nothing ever leaves a group that sends 0.
- Nobody receives a piece twice, or one that they held from the start.
- Every need is met or named as unreachable, and no schedule could meet one that's named.
- Everyone who receives a piece needs it or passes it on.
- A piece skips a go-between who doesn't need it, if whoever sent it there has a link to the next party, and the limits leave room in the round in which it's passed on.
- No round is empty. A round's transfers are in order of sender, receiver and piece, and the unreachable needs are in order of party and piece, with no repeats.
- If all the needs are for one piece and the links form no cycle, whichever way they point, the plan takes the fewest rounds possible. With groups, each must have room for a transfer along every listed link at once, in each direction that no group closes.

**These are only tested.**
- `plan` ends and doesn't panic, and the options limit its time. Idle parties and high limits add little to that time.
- A searched plan is short. The search finds the shortest plan for each of 2,800 small problems, and larger fleets have ceilings on their rounds, as do lines of telephones.
- The bound is of some use outside trees. A bound of 0 would satisfy the proof, so tests compare it with distances, doubling and what each uplink has to carry.
- A tree is still solved exactly if it has other pieces that don't move, cycles that can't help, or groups with room for just the links that could help.
- Skipping go-betweens changes nothing else in a schedule, and repeats in the input don't change the plan.
- An `UnknownParty` names the first bad link, or else the first bad member of a group.

`stet prove --thorough` checks the proofs, and `stet test --thorough --scripts` runs the tests.

## Sizes and times
These come from one run of bench/main.stet, on one core. One party starts with every piece, and all the others need them. A group's limit is for each direction.

| Links | Groups | Parties | Pieces | Rounds | Bound | Seconds |
|-|-|-:|-:|-:|-:|-:|
| Everyone to everyone | None | 64 | 64 | 69 | 69 | 0.01 |
| Everyone to everyone | None | 1,000 | 100 | 110 | 109 | 3 |
| Everyone to everyone | None | 20 | 20,000 | 20,005 | 20,004 | 16 |
| Random, about 8 each | None | 1,000 | 1,000 | 1,026 | 1,009 | 3 |
| Random, about 8 each | None | 10,000 | 100 | 132 | 113 | 2 |
| One hub | None | 1,000 | 100 | 99,900 | 99,900 | 6 |
| One hub | None | 10,000 | 2 | 19,998 | 19,998 | 9 |
| A tree | None | 200 | 20 | 164 | 86 | 1 |
| A tree | None | 1,000,000 | 1 | 33 | 33 | 2 |
| Everyone to everyone | 10 racks, limit 1 | 200 | 40 | 52 | 47 | 0.2 |
| Everyone to everyone | 10 racks, limit 2, in 2 sites, limit 1 | 200 | 40 | 51 | 47 | 0.2 |
| Everyone to everyone | 25 racks, limit 2 | 1,000 | 100 | 115 | 109 | 2 |
| Everyone to everyone | 25 racks, limit 2, in 5 sites, limit 1 | 1,000 | 100 | 125 | 109 | 3 |
| About 8 each, mostly in the rack | 250 racks, limit 2 | 10,000 | 100 | 129 | 113 | 3 |

Memory and time grow with parties times pieces, even if few need each piece. With groups, memory also grows with groups times pieces, and time with the number of groups that a party is in. `plan` panics if there are more than about 2^30 parties, or 2^29 two-way links.

Four kinds of problem are known to be slow. These times are from other runs, so take them as a rough guide.
- **Hubs and many pieces.** Time grows with the square of the number of pieces, and of a hub's leaves, and those multiply. A hub that collects a piece from each leaf takes 5 s for 5,000 leaves, and 36 s for 10,000.
- **Many links and many pieces.** Time grows with links times pieces. If 1,000 parties are all linked, sending 1,000 pieces to all of them takes 83 s, and naming 20,000 unreachable needs beside such a fleet takes 63 s.
- **Many parties behind a narrow uplink.** That's like a hub if they can't pass pieces to each other. With a binary tree's leaves as one group, one piece takes 11 s for 8,192 leaves, and hadn't finished after 150 s for 32,768.
- **One piece with very many holders.** If one-way links close many cycles that can't help, ruling those out can take a pass or two over the links for each holder, and `steps` doesn't limit that. It takes 5 to 9 s for 20,000 parties with 4,000 holders, 20 s for 100,000 with 1,000, and a minute for 50,000 with 10,000.
