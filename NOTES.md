# Notes

## Open questions about the spec
The spec is a short brief. These are the answers that the service gives until the owner says otherwise.

- **How much does a discovery earn back?** A share of that experiment's whole stake, rounded down: half, unless the analyst picks 1% to 99% when making the team. The spec says "partly", so a win never returns more than it cost, as it can in textbook alpha-investing. Even a lucky team needs a new grant in the end.
- **Are unused looks refunded?** No. Once results have arrived the whole stake is spent, even after an early win. A team that got its money back from unpromising tests would pay only for the looks that are likely to win, and so raise more false alarms than it paid for.
- **Which test?** Fisher's exact test, one-sided, of one variant against one control. A look's threshold is its own stake, and nothing carries over from earlier looks. That is cautious: it holds however small the counts are and however much the looks overlap.
- **Does a tie pass the threshold?** No. The p-value has to be below the stake.
- **When have results "arrived"?** When the service accepts the first look. It can't know if a manager saw the numbers elsewhere, or if the pipeline chose its moment by them.
- **What is "another test"?** One look, with equal arms, that finds a real lift four times in five.

## Rules that must always hold
1. My team's budget is a whole number of millionths, and never goes below zero.
2. The books balance: our budget is what we were granted, less what we staked, plus what we earned back.
3. Once any results have arrived, nobody can change the stake, take it back or rewrite a result.
4. A win is declared only when the evidence passes the threshold bought for that look, and never for a variant that did no better than the control.
5. Reading a look again, or sending it again, costs nothing and earns nothing.
6. A discovery is rewarded once, with less than it cost.
7. Only an analyst grants budget, only our managers stake it, only our pipeline reports results, and no other team sees any of it.
