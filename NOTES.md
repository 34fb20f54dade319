# Notes

## Open questions about the spec
The spec is a short brief. These are the answers that the service gives until the owner says otherwise.

- **How much does a discovery earn back?** A share of that experiment's whole stake, rounded down: half, unless the analyst picks 1% to 99% when making the team. The spec says "partly", so a win never returns more than it cost, as it can in textbook alpha-investing. Even a lucky team needs a new grant in the end.
- **Should an experiment's stake have a lower ceiling than 100%?** It has none. A false alarm is rewarded like any win, so large stakes buy more false alarms than were granted. With variants that were no different, stakes of 50% bought about 1.2 times the grant at a 50% reward, and 1.7 times at 99%. Stakes of up to 100%, a 99% reward and a control of one visitor bought 40 times. A ceiling of 10% would hold it to about 1.1 times.
- **Are unused looks refunded?** No. Once results have arrived the whole stake is spent, even after an early win. A team that got its money back from unpromising tests would pay only for the looks that are likely to win, and so raise more false alarms than it paid for.
- **Which test?** Fisher's exact test, one-sided, of one variant against one control. A look's threshold is its own stake, and nothing carries over from earlier looks. That is cautious: it holds however small the counts are and however much the looks overlap.
- **Does a tie pass the threshold?** No. The p-value has to be below the stake.
- **When have results "arrived"?** When the service accepts the first look. Counts that it refuses, as too early or out of order, get no verdict and leave the stake open. It can't know if a manager saw the numbers elsewhere.
- **May a look come long after its planned visitors?** Yes, so the pipeline is trusted not to choose its moment by the numbers. One that checked every 1,000 visitors up to 20,000, and reported when it liked them, won a 5% look 20% of the time with no real lift. Refusing counts far past the plan would stop that, but would also strand the stake of a pipeline that was just late.
- **What is "another test"?** One look, with equal arms, that finds a real lift four times in five. That's a normal approximation, which is rough when an arm expects only a few purchases, or a few visitors who don't buy. The lift may then be found as seldom as 57% of the time, or two times in three at any number of visitors with a stake near 50%, or be null though a rise to nearly 100% would be found. An exact figure is possible, but would sometimes get worse with one more visitor.
- **How is an analyst removed, or a leaked password changed?** Neither can be. An analyst can take a member's roles away, but an analyst's own account is for good. An analyst can also give one person, or themselves, first the role that stakes and then the one that reports.
- **How much may a team or a stranger store?** A team at its limits takes about 300 MB of the memory that all teams share. Canceled experiments count toward the limit and cost nothing, so a manager can use it all up for good. Anyone who can reach the service may make 600 accounts an hour from each address.
- **May ids show how busy the service is?** They do: an id shows when it was made, and how many others were made in that millisecond, by any team. Random ids would hide that, but lists would no longer be oldest first.

## Rules that must always hold
1. My team's budget is a whole number of millionths, and never goes below zero.
2. The books balance: our budget is what we were granted, less what we staked, plus what we earned back.
3. Once any results have arrived, nobody can change the stake, take it back or rewrite a result.
4. A win is declared only when the evidence passes the threshold bought for that look, and never for a variant that did no better than the control.
5. Reading a look again, or sending it again, costs nothing and earns nothing.
6. A discovery is rewarded once, at our own team's percentage, with less than it cost.
7. Only an analyst grants budget, only our managers stake it, only our pipeline reports results, and no other team sees any of it.

## Other rules
- A stake leaves the budget when it's made. Until results arrive, changing it moves the difference, and canceling returns it all. A canceled experiment stays in the list and can't be revived.
- A grant can be lowered only as far as what the team has spent. A team's reward percentage is fixed when it's made.
- Looks are reported in order, each once both arms have its planned visitors. A win ends the experiment, and one that's abandoned stays `running`.
- Counts are running totals and can't fall. `purchases` counts visitors who bought, so it's at most `visitors`.
- A reported look can't be corrected, even by an analyst, who can make up for a mistake with a larger grant.
- A p-value is shown rounded down, so 0 means under a millionth. It's first raised by less than a billionth of itself, so that rounding never makes a win.
- A reread look has the same counts, p-value, verdict and reward. Its `budget` and `next_test` are as of now, unless a report is repeated under its `idempotency-key`, which gets the first reply.
- `next_test` assumes the look's smaller arm, its control's rate, and the experiment's stake, or the whole budget if that's less. `GET estimate` with no `stake` assumes the whole budget, up to 1000000.
- Anyone may make an account, which sees nothing until an analyst gives it a role. A member has one role in each team. An analyst needs a role too, to stake or report. Another team's paths get 404.
- An `idempotency-key` lasts a day, and a retry after that is a new request. Once someone is dismissed from any team, a retry of any of their earlier writes gets 409 `already_done`.
- A session lasts 30 days, so a pipeline has to log in again, and a 21st session ends the one that was least recently used. Accounts, teams and experiments are never deleted.
- Sizes: a name has 1 to 200 characters, an arm up to a billion visitors, and an experiment up to 100 looks, which stake at least 1 each and at most 1000000 in all. A team has up to 100,000 experiments and a grant of up to 10^12. A page has up to 200 items.
