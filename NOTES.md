# Notes

## Open questions about the spec
None.

## Rules that must always hold
1. My circuit is unavailable from the first interval of a long enough lossy run until the first interval of an equally long clean run, even if a month ends in between. A late batch changes no label earlier than the start of the run that it completes.
2. Every interval of my month has exactly one label, with a reason that's true of it, and maintenance takes out only the intervals that its window touches. The percentage is the available ones over those that aren't excluded, and is never rounded up.
3. A report or labels that say they're current, and a statement that I issue, have everything that was acknowledged before I asked, as if withdrawn samples had never been sent. Every batch and withdrawal gets there, even after a crash, and reports.csv leaves out no month that has had a sample.
4. Labels, in a page or an export, never show frames that came after they were computed.
5. My report isn't held up by another tenant's backlog, or by another circuit's month that can't be recomputed.
6. Only a circuit's tenant, and the people that it's shared with, can see it. Only that tenant and its collectors can change it. When the operator has named the tenants, nobody else adds a circuit.
7. Once I've changed my password, neither the old one nor any earlier session gets into my account, even after a crash.
8. No sample is taken more than five minutes before its interval ends.
9. My samples stay as they were sent, at the times when they were measured, so no batch replaces one and a circuit's interval never changes. Only the tenant's withdrawal takes one away, only within its range, and viewers can always see that it happened.
10. My month is `missed` exactly when its availability is below the promise. It's `met` only if it would keep the promise with every `no_sample` interval counted as unavailable. I'm owed the largest credit whose `below` is above the availability.
11. A month is issued only once it has ended, and its statement's figures agree with its own intervals. That statement never changes or disappears, and neither do its labels and frames, whatever happens afterwards.
12. A current report says that its latest statement stands exactly when the rule, the promise, the credits, and every interval's reason and frames are as in that statement. A correction is a new version, with a note, and only of a statement that no longer stands.

## Other rules
### Accounts and circuits
- A tenant is one account. Accounts and circuits can't be deleted.
- A name can't have an @ after its first character, since nothing here could confirm an email address.
- A change of password that leaves out `password` gets 403. The new password may be the same as the old, which then keeps working, but the earlier sessions still end. After several wrong passwords, an account gets one try every 30 s.
- If `TENANTS` is set, an account that isn't in it gets 403 for a new circuit even if the circuit is invalid. A listed name that has no account isn't an error, and a name with a comma can't be listed.
- A collector's key can upload to any of its tenant's circuits until it's revoked. Making one takes the tenant's password.
- A viewer sees all of a shared circuit's months, but not who else it's shared with.
- A circuit's interval is a whole number of seconds that divides a day. Intervals are counted from midnight UTC.
- The threshold is a ratio from 0 up to but not including 1, with at most six decimal places. The run length is from 1 to 10,000.

### Samples
- A valid sample has to start on an interval, no earlier than 1970. It has to have sent from 1 to 4,294,967,295 frames and lost no more than that, so a collector leaves out an interval in which none was sent.
- If the machine's clock is set back by up to a minute, the server's stands still until it catches up.
- A batch is saved whole or not at all, and may be empty. A sample that's sent again, even in the same batch, is skipped, and one that differs gets 409. One that's too early gets 400 `bad_start` first.
- A withdrawal's times are read to the microsecond, as a window's are, and further digits are dropped. An account that isn't the tenant gets 404 before its body is looked at. Open pages hear of one when a recomputation finishes.
- A sample that fills a withdrawn one's interval counts toward `MAX_SAMPLES` as well, even if it has the same figures.

### Labels and reports
- A circuit starts out available, and stays as it was across a gap. A run that's still too short at the newest sample counts as too short, until more samples come.
- A window runs up to its `end`, and changes past months if it's late. An interval in it counts as `maintenance` even if it has no sample. Loss in it counts toward a run, so an outage that starts in a window goes on after it, until there's a long enough clean run.
- Each report shows the rule that it was computed by. Earlier versions of a report are kept only in statements.
- A month that has never had a sample has no report (404), and an outage carries on across it. One whose samples were all withdrawn has a report, even if that was before its first, and can be issued. A month whose first report isn't ready gets 409.
- In the current month, the intervals still to come count as having no sample, so its verdict is usually `unproven` or `missed` until it's nearly over. If every interval is excluded, the percentage is null.
- While a month waits to be recomputed, its last report and labels are served.
- A tenant's months are recomputed one at a time, and tenants take turns, so a report waits for about one month of each other tenant that has a backlog. A tenant's circuits take turns, and each goes from its earliest month. So samples that reopen an earlier month hold up their own circuit's later months, for as long as they keep coming. Late samples do that, and so can a new month's first ones, since they may complete a run in the month before.
- A month that can't be recomputed stays out of date, and so do its circuit's later months. A tenant's circuits that have failed are tried again one at a time, each at least 5 s after that tenant's last failure. One that has failed only once goes first, and the others take turns, so each of ten that keep failing is tried every 50 s. A try takes an ordinary turn among the tenant's months.

### Terms and statements
- Terms may be set for any month, past or future, and change its verdict at once. A PUT has to have `credits`, even if that's empty, and no number in quotes. It returns 200 and the terms, and credits are always shown with the highest `below` first. Deleting a month that has no terms of its own gets 404.
- A statement's or a window's `note` is "" if none was given, and a request for a statement needs no body. A note of only white space is blank. A statement's note that's too long gets 400 before the month is looked at.
- A month that has no statements lists none, even if it has no samples.

### Limits
- A batch has at most 10,000 samples. A tenant has at most 100,000 circuits and 100 keys, and a circuit at most 10,000 windows, 100 viewers and 100 sets of terms. One more set of terms gets 409.
- An account may have eight exports of intervals, from reports and statements together, and 100 event streams open at once.
