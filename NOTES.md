# Notes

## Open questions about the spec
None.

## Rules that must always hold
The code cites these by number.

1. A team's budget is a whole number of millionths, and never goes below zero.
2. The books balance: a team's budget is what it was granted, less what it staked, plus what it earned back from wins that weren't voided.
3. Once any results have arrived, nobody can change the stake, take it back or rewrite a result.
4. A win is declared only when the evidence passes the threshold bought for that look, and never for a variant that did no better than the control.
5. Reading a look again, sending it again, or asking for a design or a forecast costs nothing, earns nothing and changes nothing.
6. A discovery is rewarded once, with less than it cost, at the percentage that was fixed when its team was made. If it's voided, that reward is taken back once and is never earned again.
7. Only an analyst grants budget, gives roles or voids a win. Only a team's managers stake or stop its experiments, only its pipeline reports results, and no outsider sees any of it.
8. Nobody can make a new stake of more than 10% on one experiment, and a stake that was already bought keeps its terms.
9. An experiment that's canceled, stopped or voided stays so, and never takes another look. Stopping never moves the budget or changes a result.
10. No team or experiment is ever deleted, and a team has at most 100,000 experiments.
11. No team or experiment is given a name that's all white space or has a control character.
12. Once a password is changed, or an analyst is removed, the old password and tokens never work again, even after a restart.
13. Only whoever starts the service adds or removes an analyst. No request does, and nor does a start that's refused.
14. A suggested plan that the team can afford can be staked just as it is, and costs exactly its `stake`.
15. No estimate, design, forecast or list is answered while ignoring a name in its query.
16. Where a forecast's accuracy is promised, each chance and their total are within 20000 of the real test's.

## Other rules
### Stakes and rewards
- A stake leaves the budget when it's made. Until results arrive, changing it moves the difference, and canceling returns it all. A canceled experiment stays in the list.
- Results have "arrived" when the service accepts the first look. Counts that it refuses, as too early or out of order, get no verdict and leave the stake open.
- Unused looks aren't refunded, even after an early win, or a team would pay only for the looks that are likely to win.
- A reward is 1% to 99% of the experiment's whole stake, rounded down. A false alarm is rewarded like any win, and even a lucky team needs a new grant in the end.
- A plan that's over the ceiling gets 400 with `field` `looks`, whatever the budget, and the message gives the ceiling.
- An experiment that was saved with a larger stake, of up to 1000000, can be canceled before results for all of that stake, or changed to a plan within the ceiling.

### Looks
- A look's threshold is its own stake, and nothing carries over from earlier looks. A tie doesn't pass it.
- A p-value is shown rounded down, so 0 means under a millionth. It's first raised by less than a billionth of itself, so that rounding never makes a win.
- `purchases` counts visitors who bought, so it's at most `visitors`.
- A win ends the experiment, and one that's abandoned stays `running` until a manager stops it.
- A reported look can't be corrected, even by an analyst, who can make up for a mistake with a larger grant.
- A reread look has the same counts, p-value and verdict. Its `reward`, `budget` and `next_test` are as of now.

### Stopping and voiding
- Stopping or voiding an experiment a second time is harmless, even on an empty budget.
- Any new look in a stopped experiment's plan gets `stopped`, even one that's too early or out of order. Its last verdict stays `not_yet`.
- Voiding an experiment that wasn't won gets `not_won`. A member who isn't an analyst gets 403 for trying to void anything.
- A `voided` experiment refuses what a won one does: a new look gets `already_won`, a stop `not_running` and a forecast `finished`.

### Estimates, forecasts and designs
- An estimate supposes equal arms. It's rough when an arm expects only a few purchases, or a few visitors who don't buy. The lift may then be found as seldom as 57% of the time, or be null though a rise to nearly 100% would be found.
- `next_test` assumes the look's smaller arm, its control's rate, and the least of the experiment's stake, the budget and 100000.
- In a forecast, an arm that's short at a look grows to just the planned visitors. `expected_visitors` is worked out from the chances as they're shown.
- A design gives each look a stake of 1, and shares the rest by the squares of the looks' numbers, rounded down, with what's left going to the last. Its step of visitors needn't be the smallest of all that reach `power`.
- A design has a `stake` and `is_affordable` even when it has no plan. With an empty budget and no `stake` in the query, they're 0 and false.
- A `baseline` and a `lift` that add up to too much get 400 with `field` `lift`, and the message gives the limit. An outsider gets that 400 too.

### Accounts and roles
- Anyone may make an account, which sees nothing until an analyst gives it a role. Each address may make 600 accounts an hour, and none is ever deleted.
- A member has one role in each team, and an analyst needs a role too, to stake or report. An analyst may change anyone's role, and so can give one person, or themselves, first the role that stakes and then the one that reports.
- A session lasts 30 days, so a pipeline has to log in again. A 21st session ends the one that was least recently used, and logging out ends just that one.
- A change of password gets 403 if the old one is wrong. It keeps the account's roles, and the new password may be one that they've had before. A forgotten password can't be reset, and `ANALYST_PASSWORD` doesn't reset an analyst's.

### Adding and removing analysts
- A removed analyst's tokens get 401, and their name stays taken, even for `ANALYST_NAME`. The teams, grants and roles that they set stay. The last analyst may be removed.
- `REMOVE_ANALYST` has to name someone who was an analyst before that start, present or removed. An empty value counts as not set.
- A new analyst can't be added if someone else has that name, whatever its capitals, the name isn't allowed, the password is missing or isn't allowed, or it can't be saved. A present or removed analyst's name in `ANALYST_NAME` starts the service, whatever the password.
- A start that can't listen exits with 1. A crash or a disk error while a start is saving may leave its change made or not, but never half of a replacement.

### Requests
- In a query, the first unknown name is the one that's refused, even if it has no value. Capitals count, and an outsider gets that 400 too. A known name with an empty value counts as left out.
- White space in a name is as Unicode defines it, and the control characters are U+0000 to U+001F and U+007F to U+009F. A name that's refused gets 400 with `field` `name`. Any other is kept just as it's sent, even one made of zero-width characters, and nothing can be renamed.
- A retry under an `idempotency-key` is a new request after a day. It gets 400 if its plan or its name would be refused today, though what it first made stands. Once someone is dismissed from any team, a retry of any of their earlier writes gets 409 `already_done`.
- Lists are oldest first, and a page has 50 items unless `limit` asks for 1 to 200.
- An arm has up to a billion visitors, and a grant is up to 10^12. An experiment has up to 100 looks, which stake at least 1 each.
- Canceled experiments count toward a team's 100,000 and cost nothing, so a manager can use them all up for good.
