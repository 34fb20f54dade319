# Notes

## Open questions about the spec
None.

## Rules that must always hold
1. My team's budget is a whole number of millionths, and never goes below zero.
2. The books balance: our budget is what we were granted, less what we staked, plus what we earned back from wins that weren't voided.
3. Once any results have arrived, nobody can change the stake, take it back or rewrite a result.
4. A win is declared only when the evidence passes the threshold bought for that look, and never for a variant that did no better than the control.
5. Reading a look again, or sending it again, costs nothing and earns nothing.
6. A discovery is rewarded once, at our own team's percentage, with less than it cost.
7. Only an analyst grants budget, only our managers stake it, only our pipeline reports results, and no other team sees any of it.
8. Nobody can make a new stake of more than 10% on one experiment, and a stake that was already bought keeps its terms.
9. Once a password is changed, or an analyst is removed, the old password and tokens never work again, even after a restart.
10. No request adds or removes an analyst. Only whoever starts the service does.
11. A stopped experiment never takes another look, and stopping never moves the budget or changes a result.
12. A suggested plan that I can afford can be staked just as it is, and costs exactly its `stake`.
13. Asking for a design or a forecast changes nothing, and tells an outsider nothing.
14. Only an analyst voids a win, and a voided experiment stays voided.
15. A voided win's reward is taken back once, and is never earned again.
16. A start that's refused adds and removes no analyst.
17. No estimate, design, forecast or list is answered while ignoring a name in its query.
18. Where a forecast's accuracy is promised, each chance and their total are within 20000 of the real test's.

## Other rules
- A discovery earns back a share of its experiment's whole stake, rounded down: half, unless the analyst picks 1% to 99% when making the team. A false alarm is rewarded like any win, and even a lucky team needs a new grant in the end.
- Unused looks aren't refunded. Once results have arrived the whole stake is spent, even after an early win, or a team would pay only for the looks that are likely to win.
- The test is Fisher's exact test, one-sided, of one variant against one control. A look's threshold is its own stake, and nothing carries over from earlier looks. A tie doesn't pass it.
- Results have "arrived" when the service accepts the first look. Counts that it refuses, as too early or out of order, get no verdict and leave the stake open.
- A look may come long after its planned visitors, so that a pipeline that's just late doesn't strand the stake.
- "Another test" is one look, with equal arms, that finds a real lift four times in five. That's a normal approximation, which is rough when an arm expects only a few purchases, or a few visitors who don't buy. The lift may then be found as seldom as 57% of the time, or be null though a rise to nearly 100% would be found.
- An analyst may change anyone's role, and so can give one person, or themselves, first the role that stakes and then the one that reports.
- A team at its limits can take over 1,000 MB of the memory that all teams share. That's with its experiments made under `idempotency-key`s within a day. Without keys, it's about 300 MB with no results, and an estimated 850 MB with every look reported. Canceled experiments count toward the limit and cost nothing, so a manager can use it all up for good. Anyone who can reach the service may make 600 accounts an hour from each address.
- An id shows when it was made, and how many others were made in that millisecond, by any team. Lists are oldest first.
- A new or changed plan that stakes over 100000 in all gets 400 with `field` `looks`, whatever the budget, and the message gives the ceiling. So does a retry, under its `idempotency-key`, of one that was accepted before the ceiling, though that stake stands.
- An experiment that was saved with a larger stake, of up to 1000000, is judged and rewarded as it was bought. Before results it can be canceled for all of its stake, or changed to a plan within the ceiling.
- A stake leaves the budget when it's made. Until results arrive, changing it moves the difference, and canceling returns it all. A canceled experiment stays in the list and can't be revived.
- A grant can be lowered only as far as what the team has spent. A team's reward percentage is fixed when it's made.
- Looks are reported in order, each once both arms have its planned visitors. A win ends the experiment, and one that's abandoned stays `running` until a manager stops it.
- Only a `running` experiment can be stopped, and stopping it again is harmless. Any new look in its plan then gets `stopped`, even one that's too early or out of order. Its last verdict stays `not_yet`, and its whole stake stays spent and locked.
- Only a `won` experiment can be voided, and any other gets 409 `not_won`. Voiding it again is harmless, even on an empty budget. An analyst needs no role in the team to do it. Any other member gets 403, and an outsider 404.
- Voiding takes the whole reward out of the budget, or gets 409 `over_budget` and changes nothing if the budget is less than that. The win then still reads `won`, until an analyst raises the grant, or a manager frees enough of a `planned` stake, and it's voided again. The stake stays spent and locked, and the grant stays as it is.
- A `voided` experiment's `reward` reads 0, and so does its winning look's, whose verdict is still `win`. Otherwise it's treated as a won one: a new look gets `already_won`, a stop `not_running` and a forecast `finished`.
- A design or a forecast whose `baseline` and `lift` add up to over 1000000 gets 400 with `field` `lift`, and the message gives that limit.
- A forecast is only for a `planned` or `running` experiment. It starts from the last reported counts, and at each look an arm that's short grows to just the planned visitors. A look that needs no new visitors is judged as its report would be, and one that even the best result couldn't win has a chance of 0.
- A forecast's accuracy is promised if by every look each arm expects 100 buyers and 100 non-buyers more than were last reported. Its looks' chances always add up to exactly its `chance`, and `expected_visitors` is worked out from them as they're shown.
- A design gives each look a stake of 1, and shares the rest by the squares of the looks' numbers, rounded down, with what's left going to the last. Look n comes at n steps of visitors. The step reaches `power` where one visitor fewer wouldn't, but needn't be the smallest of all that do. There's no plan if the stake is less than the number of looks, or if the largest step that fits in a billion visitors falls short of `power`.
- A design's `stake` and `is_affordable` are as in an estimate, even when there's no plan. So with an empty budget and no `stake`, they're 0 and false.
- Counts are running totals and can't fall. `purchases` counts visitors who bought, so it's at most `visitors`.
- A reported look can't be corrected, even by an analyst, who can void a false win, or make up for a mistake with a larger grant.
- A p-value is shown rounded down, so 0 means under a millionth. It's first raised by less than a billionth of itself, so that rounding never makes a win.
- A reread look has the same counts, p-value and verdict. Its `reward`, `budget` and `next_test` are as of now, unless a report is repeated under its `idempotency-key`. That gets the first reply, even if the win has since been voided, and earns nothing.
- `next_test` assumes the look's smaller arm, its control's rate, and the least of the experiment's stake, the budget and 100000. `GET estimate` takes a `stake` of 1 to 100000, and with none assumes the budget or 100000, whichever is less.
- Anyone may make an account, which sees nothing until an analyst gives it a role. A member has one role in each team. An analyst needs a role too, to stake or report. Another team's paths get 404, except that an outsider who tries to change a grant or a role gets 403, whether or not the team exists.
- Changing a password takes the old one, and a wrong one gets 403. It ends every session of that account, begins a new one, and leaves the account's roles. The new one may be one that they've had before, and earlier tokens stay dead even so. A forgotten password can't be reset, and `ANALYST_PASSWORD` doesn't reset an analyst's.
- A removed analyst's tokens get 401, and they can't log in. Their name stays taken, even for `ANALYST_NAME`, and the teams, grants and roles that they set stay. The last analyst may be removed.
- `REMOVE_ANALYST` has to name someone who was an analyst before that start, present or removed. Otherwise the service says so and exits with a failure, having added and removed nobody. An empty value counts as not set.
- A start exits with 2 if `ANALYST_NAME` is new and can't be added: someone else has that name, whatever its capitals, the name isn't allowed, the password is missing or isn't allowed, or it can't be saved. A present or removed analyst's name starts the service, whatever the password. A start that can't listen exits with 1, and changes no analyst either. A crash or a disk error while a start is saving may leave its change made or not, but never half of a replacement.
- The first query name that an estimate, a design, a forecast or a list doesn't take gets 400 `unknown_name`, even with no value. Capitals count. An outsider gets that 400 too, whether or not the team exists. A known name with an empty value counts as left out. Other routes ignore their query.
- An `idempotency-key` lasts a day, and a retry after that is a new request. Once someone is dismissed from any team, a retry of any of their earlier writes gets 409 `already_done`.
- `/healthz` says only that the service is answering. It can say `ok` while nothing can be saved, as when the disk is full.
- A session lasts 30 days, so a pipeline has to log in again, and a 21st session ends the one that was least recently used. Accounts, teams and experiments are never deleted.
- A new team's or experiment's name gets 400 with `field` `name` if it's all white space, as Unicode defines that, or has a control character (U+0000 to U+001F, or U+007F to U+009F). So does a retry, under its `idempotency-key`, of such a name that was once accepted. Any other name is kept just as it's sent, even one made of zero-width characters. A name that's already saved stays, and nothing can be renamed.
- Sizes: a name has 1 to 200 characters, an arm up to a billion visitors, and an experiment up to 100 looks, which stake at least 1 each and at most 100000 in all. A team has up to 100,000 experiments and a grant of up to 10^12. A page has up to 200 items.
