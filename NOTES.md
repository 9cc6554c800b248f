# Notes

## Open questions
SPEC.md leaves these open. Each has the answer that the package uses today.
- **What is a limit?** A party has three: pieces sent, pieces received, and both together. So it can be a machine that uploads while it downloads, or a person on one call at a time.
- **Does a transfer carry one piece or all that the sender has?** One. A link has no limit of its own.
- **May a party that doesn't need a piece pass it on?** Yes, unless its limits stop it.
- **How large may a problem be?** No size is refused, but a search is slow for a hub with over about 10,000 leaves, or for tens of thousands of pieces (README.md has times). Larger ones would need rounds that skip the parties whose senders are all busy, and tables that only hold the pieces that a party could use.
- **Does a tree have to be solved exactly if it also has a cycle that can't help?** It is, except sometimes with several holders and one-way links together. An example is a line A-B-C-D, where A and D hold the piece and only B needs it, with one-way links from B to E and from E to C. That's searched, so its plan keeps rules 1 to 6 but may not be the shortest. The alternative is a slower test for such cycles, with a search for each holder.

## Rules that always hold
1. A piece only travels along a link, and nobody sends it before the round after receiving it.
2. Nobody exceeds a limit in any round.
3. Nobody receives a piece twice, or one that they held from the start.
4. Every need is met or named as unreachable, and it's only named if no schedule could meet it.
5. Every transfer leads to somebody who needs the piece.
6. No schedule is shorter than the lower bound.
7. One piece on a tree takes the fewest rounds possible.

## Other rules
- A piece's number may be repeated in a list, and a link may be repeated or join a party to itself. None of those changes the plan.
- A need for a piece that the party holds is already met. A need for a piece that nobody holds is unreachable, and so is one that's cut off by a limit of 0.
- A plan has no empty rounds. Only the number of rounds is made small, so a transfer may come later than it could have.
- A problem counts as one piece on a tree if just one piece has to move, and the links that could help it form no cycle. A link could help if it's on a path from a holder to a need that visits nobody twice, and no other holder. The lower bound is then the exact number of rounds. The last open question gives the one exception.
