# Notes

## Rules that always hold
1. A piece only travels along a link, and nobody sends it before the round after receiving it.
2. Nobody exceeds a limit in any round, and no round sends more into or out of a group than its limits allow.
3. Nobody receives a piece twice, or one that they held from the start.
4. Every need is met or named as unreachable, and it's only named if no schedule could meet it.
5. Every transfer leads to somebody who needs the piece.
6. No schedule that keeps all the limits, the groups' too, is shorter than the lower bound. For each group, the bound is at least the pieces that must enter, those that must leave, and their sum, each divided by the matching limit and rounded up. A piece must enter if no member holds it and a member has a reachable need for it, and must leave if the same goes for the non-members. If no group has a limit of 0, the bound is also at least what it would be without the groups.
7. If just one piece has to move, and the links that could help it form no cycle, whichever way they point, the plan takes the fewest rounds possible and the lower bound is that number. A link could help if it's on a path from a holder to a need that visits nobody twice and no other holder, and uses no direction that's closed. The rule holds with any holders, limits, one-way links and options, so long as no group could go over a limit even if all those links were used in one round, each once, in any direction in which it could help.
8. No piece takes a detour where it could have gone straight, and cutting out detours never adds a round. A detour is when A sends a piece to B, who doesn't need it, B later sends it to C, and a link leads from A to C. It could have gone straight if B's round would still keep rule 2 with A as that transfer's sender. Such detours are cut from the search's last schedule one at a time: A sends in B's place, B no longer gets the piece unless it passes it to somebody else, and a round that this empties is left out. No transfer is moved to make room, and a link around several go-betweens makes a detour of none of them.
9. On a line of telephones (parties with a total of 1), where the first holds every piece and only the last needs them, the plan takes at most a round for each link, plus two for each piece after the first. That's so with any options.
10. With the default retries and steps, and any seed, planning takes at most about twice as long as with no retries, plus two seconds.

## Other rules
- A need for a piece that the party holds is already met. A need is unreachable if nobody holds the piece, or if the links and the limits of 0 cut it off. A limit above 0 never makes a need unreachable.
- A piece's number may be repeated in a list, and a link may be repeated or join a party to itself. A group may repeat a member, or have nobody or everybody. None of those changes the plan.
- A refusal names the first bad link, or if there's none, the first bad member of the first bad group.
- Spare room goes to parties that are on no shortest route, until that has taken far more work than the routes have. If it's stopped and the plan is more than 1% over the bound, a second schedule is made without stopping it, whatever the options say. That one is given up if it takes several times as long and isn't meeting needs any sooner.
- No size is refused, beyond the panic that README.md names. The times that it gives for large hubs, many pieces, many unreachable needs and many parties behind one narrow uplink are acceptable.
