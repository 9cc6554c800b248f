# Reviews

## 2027-01-09, at 5a9ee76
Limits and options are the defaults unless given, and links are two-way. Times are from a machine that takes 4.7 s for README.md's 3 s row (random links, 1,000 parties, 1,000 pieces).

### Bugs, worst first
**1. Telephones that relay many pieces take turns, so the plan is 83 times too long.**
- Input: 1,000 parties in a line (0-1-2-…-999), each with `Limits { total: 1 }`. Party 0 holds pieces 0 to 99, and only party 999 needs them.
- Right answer: about 1,200 rounds. If every party needs the pieces, which asks for more, `plan` gives 1,197 rounds. I replayed that schedule against this input, and it keeps every rule. A searched plan needn't be the shortest, but SPEC.md's aim is few rounds, by sets of simultaneous transfers, and it names phone trees.
- What it did: 99,900 rounds, with a bound of 1,098. That's one transfer in each round, the longest plan that the rules allow. Seeds 1 and 2 give the same length, and so does the program from before the detour ticket. Ten times the `steps` gives 1,322.
- Others, all telephones, with the pieces at party 0:

| Links | Pieces | Who needs them | Rounds | Enough |
|-|-:|-|-:|-:|
| A line of 100 | 1,000 | 99 | 99,000 | 2,097 |
| A line of 300 | 100 | 299 | 29,900 | 497 |
| A line of 20 | 1,000 | 19 | 19,000 | 2,017 |
| A binary tree of 1,023, where i's parent is (i - 1) / 2 | 1,000 | 1022 | 9,000 | 2,007 |
| A ring of 1,000 | 100 | 200, 400 and 700 | 20,500 | 598 |
| A line of 5, with `retries: 0` | 3 | 4 | 12 | 8 |

"Enough" is worked out by hand: party 0 starts a piece down a path in every other round, and everyone passes it on at once. On the ring it serves the two directions in turn.

**2. Collecting a log from each of 2,000 machines takes one to two minutes, where a second or two would do.**
- Input: 2,000 parties. Each party i from 1 up holds piece i, and 0 needs them all. That's TICKET.md's case 2, ten times as large. The links are (a) everyone to everyone, or (b) random, about 8 each, made as bench/main.stet's `mesh(2_000, 4)` is.
- Right answer: 1,999 rounds, in seconds. With only (a)'s links to party 0, `plan` takes 0.9 s, and with only (b)'s spanning tree 1.8 s. Each of those plans has 1,999 rounds, and is a shortest plan for the full problem too. NOTES.md accepts the times that README.md gives, but those are 5 s for collecting from 5,000 leaves, and 3 s for a million transfers over random links.
- What it did: (a) took 121 s and (b) 58 s, for plans of the right length. Doubling the fleet takes 7 times as long or more: (b) took 1 s for 500 and 8 s for 1,000. Sending one piece from party 0 to each machine is slow too if all are linked: 61 s for 1,000, with the machine's other cores busy.

### For the owner to decide
- **Detours that stay for lack of room** (NOTES.md's open question) can be many. Take 200 parties, all linked, where 0 holds 5,000 pieces and the last 10 need them. The plan has 61,937 transfers for 50,000 needs, and 27,029 of them end a detour. One also stays in the ticket's case 3 if party 0 receives 4: log 32 goes from 32 to 5 in round 1, and on to 0 in round 3. Should a transfer move to another round to avoid that?
- **A piece may wander where no link leads around a single go-between.** In bug 2 (b), the plan has 16,355 transfers, and shortest paths would take 6,950. That's the waste that the ticket complains of, though not a detour as it defines one.
- **Naming unreachable needs can take over a minute.** Take 1,000 parties, all linked, where 0 holds 20,000 pieces, and one more party that has no links and needs them. The empty plan took 77 s. README.md says that time grows with parties times pieces, but doesn't mention links times pieces.

### What I tried, and found nothing in
- 20,000 random problems of up to 40 parties and 70 pieces, replayed by a checker of my own. They had one-way links, overlapping groups, limits from 0 to 2^56, and the extreme piece numbers and seeds. None panicked, broke a limit or kept a detour that had room, and each gave the same plan twice.
- The same problems in the program from before the detour ticket. The bounds and unreachable needs were the same, no plan got longer, and no plan without a detour changed.
- 21,478 problems of up to 14 parties that NOTES.md's rule 7 covers, picked by following every path. All reached their bound with no retries.
- 1,200 fleets of up to 400 parties, in eight shapes, with and without groups. Retries never added more than 2.4 s. One of these led to bug 1.
- About 90 larger shapes, of up to 90,000 parties or 20,000 pieces, and both of README.md's examples, which print what it shows.

## 2027-01-09, a second review, at 31053ac
The code is the same as in the review above, so its two bugs stand. I looked mostly at limits in the hundreds, and at groups with a `total`. The defaults are as above, and a rack is a group of consecutive parties. Times were taken with one or two other plans running, and up to doubled when all four cores were busy.

### Bugs, worst first
**1. The retries take minutes, where README.md promises about a second.**
- Input: 1,000 parties, all linked, each with `Limits { sends: 1_000, receives: 1_000 }`. Party 0 holds 2,000 pieces, and only parties 1 and 2 need them.
- Right answer: 3 rounds, in about 2 s. With `retries: 0`, `plan` gives 3 rounds in 0.6 s. README.md says that the search then replans until it "has worked for about a second", and that only the first schedule may take longer.
- What it did: it took 196 s, and still gave 3 rounds and 4,000 transfers.
- With 1,000 pieces and limits of 500, it took 42 s, against 0.3 s with `retries: 0`. Seeds 1 to 5 took 9, 35, 0.9, 33 and 11 s there, so try several when you check a cure.
- A small one is 30 parties with limits of 1,000, and 4,000 pieces that parties 1 to 4 need. It took 7 s, though 10,000 pieces took 0.8 s.

**2. A fleet in racks takes minutes to plan if its machines and uplinks are fast.**
- Input: 1,000 parties, all linked, in 25 racks of 40. Each party and each rack has `Limits { sends: 100, receives: 100 }`. Party 0 holds the pieces, and all the others need them. That's README.md's fleet of 25 racks, with higher limits.
- Right answer: a plan in about the time that the same fleet takes with limits of 1, or with no racks. Each has the same number of transfers. README.md doesn't say that time grows with the limits, and this isn't the narrow uplink that NOTES.md accepts, since everyone is linked.
- What it did is in the second column. `retries: 0` doesn't help (182 s for 500 pieces), so this isn't bug 1.

| Pieces | Seconds | With every limit 1 | With no racks |
|-:|-:|-:|-:|
| 200 | 76 | 4 | 2 |
| 500 | 204 | 14 | 8 |
| 1,000 | 405 | 24 | 26 |

**3. Racks whose uplinks go one way at a time take turns, so the plan is 37 times too long.** This looks like the first review's bug 1, but no party is a telephone, so a cure for that might miss it.
- Input: a grid of 100 rows of 5 parties, numbered row by row, each linked to those beside, above and below it. Each row is a group with `Limits { total: 1 }`. Party 0 holds 300 pieces, and only party 499 needs them.
- Right answer: 798 rounds or fewer. That's the plan if everyone needs the pieces. I left out its transfers that don't lead to 499, and replayed the rest against this input, and it keeps every rule.
- What it did: 29,527 rounds, with a bound of 402.
- Likewise for 20 such racks of 5 in a row, where each party is linked to all of its own rack and the next, and 1,000 pieces go from party 0 to party 99. It gave 19,000 rounds, where 2,030 are enough.

### For the owner to decide
- **Groups that can never fill can make a plan over half as long again.** Take 1,000 parties, all linked, whose three limits are all 10, where 0 holds 100 pieces that all need. The plan has 26 rounds. Add racks of 40 that send and receive 1,000,000, and it has 41, with each of four seeds, though the first plan is still valid. Should a group that can't fill be ignored, as a group of everybody is?
- **1,000 pieces for 1,000 parties who are all linked took 115 s,** with the default limits and no groups. README.md warns of the square of the number of pieces, but its nearest rows are 2 s and 3 s. Is that time acceptable too?

### What I tried, and found nothing else in
- About 3,300 fleets of up to 480 parties, in 11 shapes, with broadcasts, errands, mixed limits and several kinds of group. None panicked. Where the rounds were well above the bound, I planned again with another seed, with more needs and with no groups, which led to bug 3. The other large gaps that I looked at come from a bottleneck that the bound misses.
- About 5,000 first schedules with limits of up to 1,000 or 1,000,000, for up to 12,000 parties or 4,000 pieces. None panicked, or took over 11 s. Larger fleets of the slowest kinds led to bugs 1 and 2.
- A slow shortcut beside a fast route, and direct links that tempt an origin to skip its caches. No plan was more than half as long again as the one without those links.
- One piece on lines, ladders and one-way cycles of up to 1,000,000 parties, a tree beside an unrelated job, piece numbers that differ only in their high bits, no parties at all, and the extreme numbers for an unknown party.
