# Reviews

## 2027-01-07, of 1ad5b5c
A second review of the same code, which looked where the one below didn't. **I found no new bug.** That review's forecast bug and its five questions are still open.

### For the owner to decide
1. **A full team takes about three times the memory that NOTES.md gives.** It says about 300 MB, and the storage limits were settled on that figure. It holds for 100,000 plans of 100 looks with no results, which took 314 MB. Made under `idempotency-key`s, which last a day, they took 1,070 MB. With every look reported and no keys, 66,832 of them took 572 MB after a restart, so 100,000 would take about 850 MB.
2. **`/healthz` says `ok` while every write fails.** With the data folder replaced under the running server, each new stake got 503, and `/healthz` still gave 200 twelve seconds later. It did so too with no room on disk, when logins and reports got 507. Nothing was lost, but a monitor wouldn't notice.
3. **One count that's too high strands an experiment.** Stake 10000 on 5000 visitors and 30000 on 10000, and report look 1 with 50000 variant visitors in place of 5000. The correction gets `already_reported`, and the true look 2, which would have won, gets `counts_fell`. All 40000 stays spent. That's as NOTES.md says.
4. **Removing an analyst leaves any other account of theirs working.** Ada joined as `ada-2` and made that a team's pipeline. After `REMOVE_ANALYST` shut her out, `ada-2` reported a win. Her roles are meant to stay, but no route shows who gave a role or which teams an account is in. So after a leak, someone has to read every team's members, where `max` with a Cyrillic "а" is an allowed name that looks like `max`.
5. **With no room on disk, a leaked password can't be changed.** `PUT /password` and `POST /logout` got 507, and the old token went on working. An analyst could still dismiss the member.
6. **Three of another team's paths get 403, where NOTES.md says 404:** changing its grant, and giving or taking a role. A team that doesn't exist gets the same 403, so an outsider learns nothing.

### What I tried, on the built server
- **The largest team.** Of 100,100 stakes from 64 callers, just those that fit under 100,000 were taken. At the limit, reporting, changing, canceling, stopping and voiding still worked. Its pages had every experiment in order and added up to `spent`, before and after a kill, and the restart took under 5 seconds. I stopped reporting all of a team's looks after 25 minutes, two thirds of the way.
- **No room.** Memory filled under `STET_MEMORY`, and a limit on file size standing in for a full disk. Refused writes changed nothing, and writes worked again once the disk had room.
- **Data files** replaced while in use, missing, or with a bit flipped, and SIGTERM while 12 callers wrote. It refused the write or the start, or had every stake that it had acknowledged.
- **Going back a release.** The one before voiding starts until a win is voided, and then refuses and leaves the data whole. A key from before the upgrade still gets its first reply.
- **A write whose body was held back** while the password changed, the session ended or the role changed. Each was refused.
- **Keys** under another team or caller, and through a kill, a new password and a dismissal. Also, on a simulated clock, a key's day and a session's 30 days.
- **Forecasts of running experiments,** with up to 10 looks to come and arms up to 50 times apart, against every likely outcome in a separate program. Of some 14,000 that the promise covers, the worst missed by 4828. Of 28,000 where one arm starts far ahead, it was 7092. Of 54,000 with few new buyers, where README.md says it may be rough, it was 92817. Single looks of 1 to 14 visitors, with ties, all agreed to within 50.
- **Some 440,000 random estimates** against the real test's power. No lift was found less than 64% of the time, or less than 77% with over 16 visitors.
- **200 of the slowest designs at once.** All were answered within about 5 seconds, and a stake and a report sent meanwhile took 20 ms.
- README.md's examples, as they're written.

## 2027-01-07, of 5069067
One bug, a minor one in forecasts. I found nothing wrong with budgets, verdicts, voiding or access.

### Bug: a forecast can miss by more than the 20000 that's promised
README.md and NOTES.md say that each chance is within 20000 of the real test's, if by every look each arm expects 100 new buyers and 100 new non-buyers.

**Input.** Stake a plan of 100 looks, where look n has 999999 + n visitors. Looks 1 to 99 stake 400, 200, 400, 200 and so on, and look 100 stakes 20000. Before any results, ask for `forecast?baseline=100&lift=50`. By look 1 the control expects 100 buyers and the variant 150, so the promise applies.

| Chance of a win at | Right | The program's |
|-|-|-|
| Look 3 | 7 | 2379 |
| Looks 2 to 99 together | 343 | 33786 |
| Look 100 | 451982 | **416715, which is 35267 too low** |

**Why that's right.** The figures come from following every likely pair of purchases through Fisher's test, in a separate program. They can be checked without it, too: the 98 visitors between looks 1 and 99 make about 0.025 purchases in both arms together, so hardly any verdict can change there. With just looks 1 and 100 in the plan, the service itself gives the last one 452290.

**The total can be wrong too.** With the same visitors and query, and all 100 looks staking 600, 100, 600, 100 and so on, `chance` is 482802 where 449338 is right.

It took 40 or more looks, very close together, with stakes that go up and down. No random plan missed by over 15000, and the worst that a search found was about 36000.

### For the owner to decide
These are as README.md or NOTES.md describe them, or neither rules them out, but each could hurt a user.

1. **A manager can keep a false win from being voided.** Grant 100000, win at a stake of 40000, and stake the 80000 that's left. The void gets 409 `over_budget`, and an analyst with no role can't cancel that stake. After the grant was raised by 20000, the manager staked that too, and the void was refused again. All the while the experiment reads `won`, with no sign that it's disputed. This is the open question in NOTES.md.
2. **A repeated report can show a reward that was taken back.** After a void, the winning report sent again under its `idempotency-key` said `reward` 20000 and `budget` 180000, when the budget was 0. Nothing is earned, but a pipeline that passes the reply on would be wrong.
3. **Replacing an analyst can leave none.** A stranger joined as `bea`. README.md's start with `REMOVE_ANALYST=ada ANALYST_NAME=bea` then removed ada, added nobody and went on serving, with only a warning in the log. The stranger gains nothing, and another start with a free name mends it.
4. **A misspelled query is ignored.** `design?…&powr=990000` gets a plan for a power of 800000, whereas an unknown field in a body gets 400.
5. **A design for few buyers can overstate its chance.** `design?baseline=0&lift=1000&looks=100&stake=100000` says 806317, and the real test wins 776906. The worst of 546 designs was 43016 too high. At a baseline of 5% none was over 2200 too high.

A look is still taken however late it comes, as the owner has settled: one planned for 10 visitors won with a million.

### What I tried, on the built server
- Voiding as each role and as a stranger, under another team's path, twice, under a key, one short of the reward and with just enough, and on the last release's data through a link.
- Reports, voids and cancels at the same time, and four kills while six callers wrote. The books balanced, and no acknowledged write was lost.
- Each data file cut short, and a second server on the same data. It either refused to start or had every stake.
- Odd and oversized JSON, names, look numbers, queries and cursors, a change of password, a dismissal, and removing an analyst.
- Some 56,000 p-values of up to a billion visitors against separate arithmetic, and some 57,000 designs and forecasts at extreme sizes. None failed, and the slowest took a quarter of a second.
- Some 13,000 random forecasts, 546 designs and 270 estimates against the real test's chances.

I didn't fill a team to 100,000 experiments, or the disk.
