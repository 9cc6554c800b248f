# Notes

## Open questions
SPEC.md leaves these open. Each has the answer that the package uses today.
- **What is a limit?** A party has three: pieces sent, pieces received, and both together. So it can be a machine that uploads while it downloads, or a person on one call at a time.
- **Does a transfer carry one piece or all that the sender has?** One. A link has no limit of its own.
- **May a party that doesn't need a piece pass it on?** Yes, unless its limits stop it.

## Rules that always hold
1. A piece only travels along a link, and nobody sends it before the round after receiving it.
2. Nobody exceeds a limit in any round.
3. Nobody receives a piece twice, or one that they held from the start.
4. Every need is met or named as unreachable, and it's only named if no schedule could meet it.
5. Every transfer leads to somebody who needs the piece.
6. No schedule is shorter than the lower bound.
7. One piece on a tree takes the fewest rounds possible.

## Other rules
- A piece's number may be repeated in a list, and a link may be repeated or join a party to itself. None of those changes the plan.
- A need for a piece that the party holds is already met. A need for a piece that nobody holds is unreachable, and so is one that's cut off by a limit of 0.
- A plan has no empty rounds. Only the number of rounds is made small, so a transfer may come later than it could have.
- A problem counts as one piece on a tree if just one piece has to move, and the links that could help it form no cycle. A link could help if it's on a path from a holder to a need that visits nobody twice, and no other holder. The lower bound is then the exact number of rounds. With several holders and one-way links together, a cycle that can't help may not be recognized, and the problem is then searched like any other.
