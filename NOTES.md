# Notes

## Open questions
None.

## Rules that always hold
1. A piece only travels along a link, and nobody sends it before the round after receiving it.
2. Nobody exceeds a limit in any round, and no round sends more into or out of a group than its limits allow.
3. Nobody receives a piece twice, or one that they held from the start.
4. Every need is met or named as unreachable, and it's only named if no schedule could meet it.
5. Every transfer leads to somebody who needs the piece.
6. No schedule that keeps all the limits, the groups' too, is shorter than the lower bound.
7. If just one piece has to move, and the links that could help it form no cycle, the plan takes the fewest rounds possible and the lower bound is that number. That's so with any holders, limits, one-way links and options, so long as no group could go over a limit even if all those links were used in one round, each once, in any direction in which it could help.
8. No piece takes a detour where it could have gone straight. A detour is when A sends a piece to B, who doesn't need it, B later sends it to C, and a link leads from A to C. It could have gone straight if B's round would still keep rule 2 with A as that transfer's sender.
9. Cutting out detours never adds a round.
10. On a line of telephones (parties with a total of 1), where the first holds every piece and only the last needs them, the plan takes at most a round for each link, plus two for each piece after the first. That's so with any options.
11. With the default retries and steps, and any seed, planning takes at most about twice as long as with no retries, plus two seconds.

## Other rules
- A party has three limits for each round: pieces sent, pieces received, and both together.
- A group has the same three limits, with the same defaults. It sends each transfer from a member to a non-member, and receives each one the other way. No other transfer counts against it.
- Groups may nest or overlap in any way, and a transfer counts against every group that it leaves or enters. A group makes no links, and holds and needs nothing.
- A group's limit of 0 closes its edge in that direction, and 0 for both together closes it both ways. A limit above 0 never makes a need unreachable.
- A problem that names a party that isn't there is refused. The refusal names the first bad link, or if there's none, the first bad member of the first bad group. Both are an `UnknownParty`, so that callers from before there were groups still compile.
- A transfer carries one piece. A link has no limit of its own.
- A party may pass on a piece that it doesn't need, unless its limits stop it.
- No size is refused, beyond the panic that README.md names. The times that it gives for large hubs, many pieces, many unreachable needs and many parties behind one narrow uplink are acceptable.
- A piece's number may be repeated in a list, and a link may be repeated or join a party to itself. A group may repeat a member, or have nobody or everybody. None of those changes the plan.
- A need for a piece that the party holds is already met. A need for a piece that nobody holds is unreachable, and so is one that's cut off by a party's or a group's limit of 0.
- A plan has no empty rounds. Only the number of rounds is made small, so a transfer may come later than it could have, and a piece may enter a group more than once if there's room.
- Spare room goes to parties that are on no shortest route, until that has taken far more work than the routes have. If it's stopped and the plan is more than 1% over the bound, a second schedule is made without stopping it, whatever the options say. That one is given up if it takes several times as long and isn't meeting needs any sooner.
- Detours are cut out of the schedule that the search ends with, one at a time, until none is left that has room. A sends the piece to C in the round in which B would have, and B no longer gets it unless B passes it on to somebody else. A round that this empties is left out. Nothing else changes, so a go-between stays if no link leads around that one party, even if a link leads around several.
- A detour stays if its first sender, or an uplink, has no room in the round in which the go-between passes the piece on. No transfer is moved to another round or sender to make room.
- A link could help if it's on a path from a holder to a need that visits nobody twice, and no other holder. It can't help in a direction that's closed. A problem with a cycle of such links, whichever way they point, is searched.
- A piece must enter a group if no member holds it and a member has a reachable need for it. It must leave if no non-member holds it and a non-member has a reachable need for it. For each group, the lower bound is at least the pieces that must enter, those that must leave, and their sum, each divided by the matching limit and rounded up.
- If no group has a limit of 0, the lower bound is at least what it would be without the groups.
