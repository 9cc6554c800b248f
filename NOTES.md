# Notes

## Open questions
SPEC.md leaves these open. Each has the answer that the package uses today.
- **What is a limit?** A party has three: pieces sent, pieces received, and both together. So it can be a machine that uploads while it downloads, or a person on one call at a time.
- **Does a transfer carry one piece or all that the sender has?** One. A link has no limit of its own.
- **May a party that doesn't need a piece pass it on?** Yes, unless its limits stop it.

## Rules that always hold
1. A piece only travels along a link, and nobody sends it before the round after receiving it.
2. Nobody exceeds a limit in any round.
3. Nobody receives a piece twice, or one that they held from the start.
4. Every need is met or named as unreachable, and it's only named if no schedule could meet it.
5. Every transfer leads to somebody who needs the piece.
6. No schedule is shorter than the lower bound.
7. One piece on a tree takes the fewest rounds possible.
