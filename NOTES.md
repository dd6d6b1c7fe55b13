# Notes

## Open questions about the spec
None.

## Rules that must always hold
1. My circuit is unavailable from the first interval of a long enough lossy run until the first interval of an equally long clean run, even if a month ends in between.
2. Every interval of my month has exactly one label, with a reason that's true of it, and the percentage is the available ones over those that aren't excluded. It's never rounded up.
3. A late batch changes no label earlier than the start of the run that it completes, and never replaces a sample that's already there.
4. Maintenance takes out only the intervals that its window touches.
5. A batch or a withdrawal that was acknowledged reaches my report, even after a crash, and a report that says it's current has everything that was acknowledged.
6. Another tenant's backlog doesn't hold up my report.
7. Only a circuit's tenant, and the people that it's shared with, can see it. Only that tenant and its collectors can change it.
8. My samples stay at the times when they were measured, so a circuit's interval never changes.
9. Labels that say they're current have everything that was acknowledged before I asked for them, and reports.csv leaves out no month with an acknowledged sample.
10. No sample is taken more than five minutes before its interval ends.
11. When the operator has named the tenants, nobody else adds a circuit.
12. A statement that's been issued never changes or disappears, and neither do its labels and frames, whatever happens afterwards.
13. A statement has everything that was acknowledged before I issued it, and its figures agree with its own intervals.
14. My month is `missed` exactly when its availability is below the promise. It's `met` only if it would keep the promise with every `no_sample` interval counted as unavailable. I'm owed the largest credit whose `below` is above the availability.
15. A current report says that its latest statement stands exactly when the rule, the promise, the credits, and every interval's reason and frames are as in that statement.
16. A month is issued only once it has ended. A correction is a new version, with a note, and only of a statement that no longer stands.
17. Only the tenant's withdrawal takes a sample away, only within its range, and viewers can always see that it happened.
18. A current report has the labels that it would have if the withdrawn samples had never been sent, even after a crash.
19. Once I've changed my password, neither the old one nor any earlier session gets into my account, even after a crash.
20. A month that can't be recomputed holds up no other circuit's report.
21. A report's intervals, in a page or an export, never show frames that came after their labels were computed.

## Other rules
- Months are calendar months in UTC.
- A tenant is one account. It shares each circuit with the accounts of that customer's engineers.
- There's no HTML. The service gives a report page its data, and an event stream that says when to read it again.
- An interval with no sample is excluded, with the reason `no_sample`, and a report counts those apart from maintenance. It ends any run, and the circuit stays as it was across it.
- Loss during maintenance counts toward a run, since a window excludes its own intervals and changes no others. So an outage that starts in a window goes on after it, until there's a long enough clean run.
- A circuit starts out available. A run that's still too short at the newest sample counts as too short, until more samples come.
- A circuit's interval is a whole number of seconds that divides a day. Intervals are counted from midnight UTC.
- The threshold is a ratio from 0 up to but not including 1, with at most six decimal places. The run length is from 1 to 10,000.
- A late window changes past months, and customers see when each window was declared.
- A new rule applies to the circuit's whole history, so it changes past months too. Each report shows the rule that it was computed by, and earlier versions are kept only in statements.
- A sample has to start on an interval, no earlier than 1970, and that interval has to end at most five minutes after the server's clock. It has to have sent from 1 to 4,294,967,295 frames and lost no more than that, so a collector leaves out an interval in which none was sent.
- If the machine's clock is set back by up to a minute, the server's stands still until it catches up.
- A batch is saved whole or not at all. A sample that's sent again is skipped, and one that differs from the stored one gets 409. Either gets 400 `bad_start` if it's too early, as any other would, and the stored one stays.
- A window runs up to its `end`, and excludes every interval that it overlaps at all. An interval in a window counts as maintenance even if it has no sample.
- A month that has never had a sample has no report (404), and an outage carries on across it. One whose samples were all withdrawn has a report, even if that was before its first, and can be issued. A month whose first report isn't ready gets 409.
- In the current month, the intervals still to come count as having no sample. If every interval is excluded, the percentage is null.
- While a month waits to be recomputed, its last report is served, and so are that report's labels, which say that they aren't current. They keep the frames that they were computed from, even if those have been withdrawn, and so does an export that's under way.
- A tenant's months are recomputed one at a time, and tenants take turns, so a report waits for about one month of each other tenant that has a backlog. A tenant's circuits take turns, and each goes from its earliest month. So late samples may hold up their own circuit's later months, for as long as they keep coming.
- A month that can't be recomputed stays out of date, and so do its circuit's later months. A tenant's circuits that have failed are tried again one at a time, each at least 5 s after that tenant's last failure. One that has failed only once goes first, and the others take turns, so each of ten that keep failing is tried every 50 s. A try takes an ordinary turn among the tenant's months.
- Terms may be set for any month, past or future, and change its verdict at once. A PUT has to have `credits`, even if that's empty. It returns 200 and the terms, and credits are always shown with the highest `below` first. Deleting a month that has no terms of its own gets 404.
- The current month has a verdict too. Its intervals to come have no sample, so it's usually `unproven` or `missed` until it's nearly over.
- A statement's `note` is "" if none was given, and the request needs no body. A note of only white space is blank. One that's too long gets 400 before the month is looked at.
- A number in terms can't be sent in quotes.
- A month that has no statements lists none, even if it has no samples.
- A collector's key can only upload, to any of its tenant's circuits. Making one takes the tenant's password, and it works until it's revoked.
- Anyone can sign up, but not under an email address, since nothing here could confirm whose it is. A name can't have an @ after its first character.
- A change of password that leaves out `password` gets 403. The new password may be the same as the old, which then keeps working, but the earlier sessions still end. After several wrong passwords, an account gets one try every 30 s.
- If `TENANTS` is set, an account that isn't in it gets 403 for a new circuit even if the circuit is invalid. A listed name that has no account isn't an error, and a name with a comma can't be listed.
- A viewer sees all of a shared circuit's months, but not who else it's shared with.
- A withdrawal takes the samples that start in its range, so unlike a window it leaves an interval that it only overlaps. Its times are read to the microsecond, as a window's are, and further digits are dropped.
- An account that isn't the tenant gets 404 for a withdrawal before its body is looked at. Open pages hear of one when a recomputation finishes.
- A statement keeps frames that are withdrawn later. It stands again if the same figures are sent again, but not if others are, even with the same reasons.
- Withdrawn samples still count toward `MAX_SAMPLES`, and a sample that fills their interval counts too, even if it has the same figures.
- Accounts, circuits and withdrawals can't be deleted. Withdrawn samples stay on the disk.
- A batch has at most 10,000 samples. A tenant has at most 100,000 circuits and 100 keys, a circuit at most 10,000 windows, 10,000 withdrawals, 100 viewers and 100 sets of terms, and a month at most 100 statements. One more withdrawal, set of terms or statement gets 409. An account may have eight exports of intervals, from reports and statements together, and 100 event streams open at once.
