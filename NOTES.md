# Notes

## Open questions
SPEC.md leaves this open. It has the answer that the package uses today.
- **Does a tree have to be solved exactly if it also has a cycle that can't help?** It is, except sometimes with several holders and one-way links together. An example is a line A-B-C-D, where A and D hold the piece and only B needs it, with one-way links from B to E and from E to C. That's searched, so its plan keeps rules 1 to 6 but may not be the shortest. The alternative is a slower test for such cycles, with a search for each holder.

## Rules that always hold
1. A piece only travels along a link, and nobody sends it before the round after receiving it.
2. Nobody exceeds a limit in any round.
3. Nobody receives a piece twice, or one that they held from the start.
4. Every need is met or named as unreachable, and it's only named if no schedule could meet it.
5. Every transfer leads to somebody who needs the piece.
6. No schedule is shorter than the lower bound.
7. One piece on a tree takes the fewest rounds possible.

## Other rules
- A party has three limits for each round: pieces sent, pieces received, and both together.
- A transfer carries one piece. A link has no limit of its own.
- A party may pass on a piece that it doesn't need, unless its limits stop it.
- No size is refused, beyond the panic that README.md names. The times that it gives for large hubs and many pieces are acceptable.
- A piece's number may be repeated in a list, and a link may be repeated or join a party to itself. None of those changes the plan.
- A need for a piece that the party holds is already met. A need for a piece that nobody holds is unreachable, and so is one that's cut off by a limit of 0.
- A plan has no empty rounds. Only the number of rounds is made small, so a transfer may come later than it could have.
- A problem counts as one piece on a tree if just one piece has to move, and the links that could help it form no cycle. A link could help if it's on a path from a holder to a need that visits nobody twice, and no other holder. The lower bound is then the exact number of rounds. The last open question gives the one exception.
