# Reviews

## 2027-01-09, at 5a9ee76
Limits and options are the defaults unless given, and links are two-way. Times are from a machine that takes 4.7 s for README.md's 3 s row (random links, 1,000 parties, 1,000 pieces).

### Bugs, worst first
**1. Telephones that relay many pieces take turns, so the plan is 83 times too long.**
- Input: 1,000 parties in a line (0-1-2-…-999), each with `Limits { total: 1 }`. Party 0 holds pieces 0 to 99, and only party 999 needs them.
- Right answer: about 1,200 rounds. If every party needs the pieces, which asks for more, `plan` gives 1,197 rounds. I replayed that schedule against this input, and it keeps every rule. A searched plan needn't be the shortest, but SPEC.md's aim is few rounds, by sets of simultaneous transfers, and it names phone trees.
- What it did: 99,900 rounds, with a bound of 1,098. That's one transfer in each round, the longest plan that the rules allow. Seeds 1 and 2 give the same length, and so does the program from before the detour ticket. Ten times the `steps` gives 1,322.
- Others, all telephones, with the pieces at party 0:

| Links | Pieces | Who needs them | Rounds | Enough |
|-|-:|-|-:|-:|
| A line of 100 | 1,000 | 99 | 99,000 | 2,097 |
| A line of 300 | 100 | 299 | 29,900 | 497 |
| A line of 20 | 1,000 | 19 | 19,000 | 2,017 |
| A binary tree of 1,023, where i's parent is (i - 1) / 2 | 1,000 | 1022 | 9,000 | 2,007 |
| A ring of 1,000 | 100 | 200, 400 and 700 | 20,500 | 598 |
| A line of 5, with `retries: 0` | 3 | 4 | 12 | 8 |

"Enough" is worked out by hand: party 0 starts a piece down a path in every other round, and everyone passes it on at once. On the ring it serves the two directions in turn.

**2. Collecting a log from each of 2,000 machines takes one to two minutes, where a second or two would do.**
- Input: 2,000 parties. Each party i from 1 up holds piece i, and 0 needs them all. That's TICKET.md's case 2, ten times as large. The links are (a) everyone to everyone, or (b) random, about 8 each, made as bench/main.stet's `mesh(2_000, 4)` is.
- Right answer: 1,999 rounds, in seconds. With only (a)'s links to party 0, `plan` takes 0.9 s, and with only (b)'s spanning tree 1.8 s. Each of those plans has 1,999 rounds, and is a shortest plan for the full problem too. NOTES.md accepts the times that README.md gives, but those are 5 s for collecting from 5,000 leaves, and 3 s for a million transfers over random links.
- What it did: (a) took 121 s and (b) 58 s, for plans of the right length. Doubling the fleet takes 7 times as long or more: (b) took 1 s for 500 and 8 s for 1,000. Sending one piece from party 0 to each machine is slow too if all are linked: 61 s for 1,000, with the machine's other cores busy.

### For the owner to decide
- **Detours that stay for lack of room** (NOTES.md's open question) can be many. Take 200 parties, all linked, where 0 holds 5,000 pieces and the last 10 need them. The plan has 61,937 transfers for 50,000 needs, and 27,029 of them end a detour. One also stays in the ticket's case 3 if party 0 receives 4: log 32 goes from 32 to 5 in round 1, and on to 0 in round 3. Should a transfer move to another round to avoid that?
- **A piece may wander where no link leads around a single go-between.** In bug 2 (b), the plan has 16,355 transfers, and shortest paths would take 6,950. That's the waste that the ticket complains of, though not a detour as it defines one.
- **Naming unreachable needs can take over a minute.** Take 1,000 parties, all linked, where 0 holds 20,000 pieces, and one more party that has no links and needs them. The empty plan took 77 s. README.md says that time grows with parties times pieces, but doesn't mention links times pieces.

### What I tried, and found nothing in
- 20,000 random problems of up to 40 parties and 70 pieces, replayed by a checker of my own. They had one-way links, overlapping groups, limits from 0 to 2^56, and the extreme piece numbers and seeds. None panicked, broke a limit or kept a detour that had room, and each gave the same plan twice.
- The same problems in the program from before the detour ticket. The bounds and unreachable needs were the same, no plan got longer, and no plan without a detour changed.
- 21,478 problems of up to 14 parties that NOTES.md's rule 7 covers, picked by following every path. All reached their bound with no retries.
- 1,200 fleets of up to 400 parties, in eight shapes, with and without groups. Retries never added more than 2.4 s. One of these led to bug 1.
- About 90 larger shapes, of up to 90,000 parties or 20,000 pieces, and both of README.md's examples, which print what it shows.
