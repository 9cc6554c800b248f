# Notes

## Open questions
None.

## Rules that always hold
1. A piece only travels along a link, and nobody sends it before the round after receiving it.
2. Nobody exceeds a limit in any round.
3. Nobody receives a piece twice, or one that they held from the start.
4. Every need is met or named as unreachable, and it's only named if no schedule could meet it.
5. Every transfer leads to somebody who needs the piece.
6. No schedule is shorter than the lower bound.
7. If just one piece has to move, and the links that could help it form no cycle, the plan takes the fewest rounds possible and the lower bound is that number. That's so with any holders, limits, one-way links and options.

## Other rules
- A party has three limits for each round: pieces sent, pieces received, and both together.
- A transfer carries one piece. A link has no limit of its own.
- A party may pass on a piece that it doesn't need, unless its limits stop it.
- No size is refused, beyond the panic that README.md names. The times that it gives for large hubs and many pieces are acceptable.
- A piece's number may be repeated in a list, and a link may be repeated or join a party to itself. None of those changes the plan.
- A need for a piece that the party holds is already met. A need for a piece that nobody holds is unreachable, and so is one that's cut off by a limit of 0.
- A plan has no empty rounds. Only the number of rounds is made small, so a transfer may come later than it could have.
- A link could help if it's on a path from a holder to a need that visits nobody twice, and no other holder. A problem with a cycle of such links, whichever way they point, is searched.
