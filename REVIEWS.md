# Reviews

## 2027-01-07, of 5069067
One bug, a minor one in forecasts. I found nothing wrong with budgets, verdicts, voiding or access.

### Bug: a forecast can miss by more than the 20000 that's promised
README.md and NOTES.md say that each chance is within 20000 of the real test's, if by every look each arm expects 100 new buyers and 100 new non-buyers.

**Input.** Stake a plan of 100 looks, where look n has 999999 + n visitors. Looks 1 to 99 stake 400, 200, 400, 200 and so on, and look 100 stakes 20000. Before any results, ask for `forecast?baseline=100&lift=50`. By look 1 the control expects 100 buyers and the variant 150, so the promise applies.

| Chance of a win at | Right | The program's |
|-|-|-|
| Look 3 | 7 | 2379 |
| Looks 2 to 99 together | 343 | 33786 |
| Look 100 | 451982 | **416715, which is 35267 too low** |

**Why that's right.** The figures come from following every likely pair of purchases through Fisher's test, in a separate program. They can be checked without it, too: the 98 visitors between looks 1 and 99 make about 0.025 purchases in both arms together, so hardly any verdict can change there. With just looks 1 and 100 in the plan, the service itself gives the last one 452290.

**The total can be wrong too.** With the same visitors and query, and all 100 looks staking 600, 100, 600, 100 and so on, `chance` is 482802 where 449338 is right.

It took 40 or more looks, very close together, with stakes that go up and down. No random plan missed by over 15000, and the worst that a search found was about 36000.

### For the owner to decide
These are as README.md or NOTES.md describe them, or neither rules them out, but each could hurt a user.

1. **A manager can keep a false win from being voided.** Grant 100000, win at a stake of 40000, and stake the 80000 that's left. The void gets 409 `over_budget`, and an analyst with no role can't cancel that stake. After the grant was raised by 20000, the manager staked that too, and the void was refused again. All the while the experiment reads `won`, with no sign that it's disputed. This is the open question in NOTES.md.
2. **A repeated report can show a reward that was taken back.** After a void, the winning report sent again under its `idempotency-key` said `reward` 20000 and `budget` 180000, when the budget was 0. Nothing is earned, but a pipeline that passes the reply on would be wrong.
3. **Replacing an analyst can leave none.** A stranger joined as `bea`. README.md's start with `REMOVE_ANALYST=ada ANALYST_NAME=bea` then removed ada, added nobody and went on serving, with only a warning in the log. The stranger gains nothing, and another start with a free name mends it.
4. **A misspelled query is ignored.** `design?…&powr=990000` gets a plan for a power of 800000, whereas an unknown field in a body gets 400.
5. **A design for few buyers can overstate its chance.** `design?baseline=0&lift=1000&looks=100&stake=100000` says 806317, and the real test wins 776906. The worst of 546 designs was 43016 too high. At a baseline of 5% none was over 2200 too high.

A look is still taken however late it comes, as the owner has settled: one planned for 10 visitors won with a million.

### What I tried, on the built server
- Voiding as each role and as a stranger, under another team's path, twice, under a key, one short of the reward and with just enough, and on the last release's data through a link.
- Reports, voids and cancels at the same time, and four kills while six callers wrote. The books balanced, and no acknowledged write was lost.
- Each data file cut short, and a second server on the same data. It either refused to start or had every stake.
- Odd and oversized JSON, names, look numbers, queries and cursors, a change of password, a dismissal, and removing an analyst.
- Some 56,000 p-values of up to a billion visitors against separate arithmetic, and some 57,000 designs and forecasts at extreme sizes. None failed, and the slowest took a quarter of a second.
- Some 13,000 random forecasts, 546 designs and 270 estimates against the real test's chances.

I didn't fill a team to 100,000 experiments, or the disk.
