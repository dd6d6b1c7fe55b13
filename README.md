# Ethernet availability reports

An HTTP service that turns frame-loss samples into monthly availability reports for Ethernet circuits. A carrier's collectors upload samples, background jobs label each interval, and the customer's engineers read, watch and export the reports. A carrier can also set the availability that it promises, and issue each month as a statement that never changes. NOTES.md has the choices that were made where SPEC.md is silent.

## Running it

    stet build
    tmp/main

It listens on `HOST`:`PORT` (127.0.0.1:8080) and keeps its data in the folder `DATA` (data). `MAX_SAMPLES` is how many samples each tenant may store (10 billion), counting those that it has withdrawn.

`STET_MEMORY` limits its memory, as in `STET_MEMORY=2G`. While three quarters of that is in use, a large request from any tenant may get 503 with a `Retry-After` header, and has to be sent again. With 64M, a batch that spans hundreds of months is large enough, if others arrive with it.

**On a server that strangers can reach, set `TENANTS`** to the accounts that may add circuits, as in `TENANTS="northline, southwire"`, and restart it when the list changes. Any other account gets 403 `not_a_tenant` for a new circuit. If it names nobody, even if it's empty, nobody may add one. If it isn't set, anyone may, so strangers can fill the memory with circuits or pose as a carrier. Names match as they do at login, whatever their case, and spaces around them are ignored.

**List a name only once its carrier has signed up.** Otherwise whoever signs up with it first is a tenant.

`TENANTS` governs nothing else, so a stranger can still:
- Sign up, at 600 accounts an hour from each address, and make 100 keys for each. Those are kept in memory, and an hour's worth takes about 30 MB, so in time they can fill it. Limit `POST /join` in a proxy if that matters.
- Take a name that looks like a carrier's or an engineer's, and read any circuit that's shared with it by mistake.
- Go on using any circuits that they added before it was set, which includes uploading to them and sharing them into anyone's list.
- Keep the server busy with requests, and make its log grow.

For example:

    url=http://127.0.0.1:8080
    field() { python3 -c "import json, sys; print(json.load(sys.stdin)['$1'])"; }

    # A carrier signs up, adds a circuit and makes a key for its collector.
    token=$(curl -s $url/join --json '{"name": "carrier", "password": "a long password"}' | field token)
    circuit=$url/circuits/$(curl -s $url/circuits --oauth2-bearer $token --json '{"name": "Leeds to York",
      "interval_seconds": 60, "rule": {"loss_threshold": 0.1, "run_length": 2}}' | field id)
    key=$(curl -s $url/keys --oauth2-bearer $token \
      --json '{"label": "probes", "password": "a long password"}' | field key)

    # The collector uploads a batch.
    curl -s $circuit/samples --oauth2-bearer $key --json '{"samples": [
      {"start": "2026-12-01T00:00:00Z", "sent": 600, "lost": 0},
      {"start": "2026-12-01T00:01:00Z", "sent": 600, "lost": 300},
      {"start": "2026-12-01T00:02:00Z", "sent": 600, "lost": 600}]}'

    # A moment later, December is 33.333333% available.
    sleep 1
    curl -s $circuit/reports/2026-12 --oauth2-bearer $token
    curl -s "$circuit/reports/2026-12/periods?label=unavailable" --oauth2-bearer $token
    curl -s $circuit/reports.csv --oauth2-bearer $token

## Closing a month

This goes on from the example above, once December has ended.

    # The carrier promises 99.5% from January 2026, and credits 10% below that, or 25% below 99%.
    curl -s -X PUT $circuit/terms/2026-01 --oauth2-bearer $token --json '{"promised_percent": 99.5,
      "credits": [{"below": 99.5, "percent": 10}, {"below": 99, "percent": 25}]}'

    # December is `missed`, with a credit of 25%. It's issued as version 1.
    december=$circuit/reports/2026-12
    curl -s -X POST $december/statements --oauth2-bearer $token

    # A late window covers the outage. The report changes, and `statement_stands` is false.
    curl -s $circuit/maintenance --oauth2-bearer $token \
      --json '{"start": "2026-12-01T00:01:00Z", "end": "2026-12-01T00:03:00Z"}'
    sleep 1
    curl -s $december --oauth2-bearer $token

    # The correction is version 2. It's `unproven`, since most of the month has no samples.
    curl -s $december/statements --oauth2-bearer $token --json '{"note": "Agreed works"}'

    # Version 1 is as it was, and so are its labels and frames.
    curl -s $december/statements/1 --oauth2-bearer $token
    curl -s "$december/statements/1/periods?label=unavailable" --oauth2-bearer $token
    curl -s $december/statements/1/intervals.csv --oauth2-bearer $token

Every number in the terms is from 0 to 100, with at most six decimal places. There may be up to ten credits. No two have the same `below`, and none has it above the promise.

Each report has these fields. The first three are null if no terms apply.

| Field | What it says |
|-|-|
| `promised_percent` | The promise, from the latest terms that start in that month or earlier |
| `verdict` | `missed` if availability is below the promise. Otherwise `unproven` if it's null, or would be below the promise with every `no_sample` interval counted as unavailable. Otherwise `met` |
| `credit_percent` | The largest `percent` among the credits whose `below` is above the availability, or 0 |
| `statement_version` | The month's latest statement, or null |
| `statement_stands` | Whether the rule, the promise, the credits, and every interval's reason and frames are as in that statement. It's null if there's none, or the report isn't current |

Gaps break up a run, so a month can be `met` though they hide a longer outage. With a run length of 2, a seven-hour cut in which every other hourly sample is missing has four `brief_loss` hours and three silent ones. June is then `met` at a promise of 99.5, and would be `missed` with those three samples.

Gaps can prolong an outage as well as hide one, since they break up the clean run that would end it. With a run length of 10, if every tenth sample is missing after an outage, the circuit stays unavailable for as long as that goes on. Whole months can then be 0%, though no more frames are lost. This shows as `awaiting_recovery` in the periods and intervals. Sending the missing samples mends it, from the start of the first long enough clean run that they complete.

A statement has its `version`, `issued_at`, `note` and `credits`, and the report's fields except `is_current` and the last two above. Issuing locks nothing. It's refused by the first of these that applies:

| Refusal | When |
|-|-|
| 404 `no_samples` | The month has never had a sample |
| 409 `month_open` | The month hasn't ended |
| 409 `not_ready` | Its report is missing, or isn't current |
| 409 `unchanged` | Its latest statement still stands, so a retry is safe |
| 400 `note_needed` | It's a correction, and its note is absent or blank |
| 409 | The month already has 100 statements |

## Withdrawing a faulty probe's samples

A batch never replaces a sample, so the tenant withdraws the wrong ones first. This goes on from the examples above.

    # A faulty probe reports every frame lost for two minutes, so they're unavailable.
    curl -s $circuit/samples --oauth2-bearer $key --json '{"samples": [
      {"start": "2026-12-02T00:00:00Z", "sent": 600, "lost": 600},
      {"start": "2026-12-02T00:01:00Z", "sent": 600, "lost": 600}]}'

    # The carrier withdraws them, which its collector can't do. `withdrawn` is 2.
    curl -s $circuit/withdrawals --oauth2-bearer $token --json '{"start": "2026-12-02T00:00:00Z",
      "end": "2026-12-02T00:02:00Z", "note": "Faulty probe"}'

    # Those minutes now have no sample, so the right figures are taken. `added` is 2.
    curl -s $circuit/samples --oauth2-bearer $key --json '{"samples": [
      {"start": "2026-12-02T00:00:00Z", "sent": 600, "lost": 0},
      {"start": "2026-12-02T00:01:00Z", "sent": 600, "lost": 0}]}'

    # December is recomputed, and every viewer can see the withdrawal.
    sleep 1
    curl -s $december --oauth2-bearer $token
    curl -s $circuit/withdrawals --oauth2-bearer $token

It takes each sample that starts at or after `start` and before `end`, and returns those with the `note`, `withdrawn_at` and the count as `withdrawn`. A statement that's already issued keeps its frames, so issue a correction if it no longer stands.

Stop a collector from sending the faulty batch again, since that would now be taken. If a withdrawal's reply is lost, look at the list before you repeat it, or it may take the right figures too.

| Refusal | When |
|-|-|
| 400 | `end` isn't after `start`, or is over 10,000 intervals after it. Or the note is absent, blank or over 500 characters |
| 409 `nothing_to_withdraw` | The range has no samples. Nothing is recorded |
| 409 | The circuit already has 10,000 withdrawals |

## After a password leaks

    token=$(curl -s $url/password --oauth2-bearer $token \
      --json '{"password": "a long password", "new_password": "a better secret"}' | field token)

The old password stops working, and all of the account's earlier sessions end, as if they had logged out. As after a logout, an event stream or an export that's already open may go on for up to 30 s. A wrong `password` gets 403, and a `new_password` that signing up would refuse gets 400. Neither changes anything.

**Collectors' keys keep working, and circuits stay shared, so check both.** Whoever had the password could have made a key or added a viewer. Look at `GET /keys`, and at `GET /circuits/:id/viewers` for each circuit, and delete any that you don't know.

**There's no reset for someone who's locked out,** whether they've forgotten the password or someone else has changed it.

## Routes

Times are RFC 3339, and a month is written 2026-12. A *viewer* is a circuit's tenant, or an account that it's shared with.

| Route | Who | What it does |
|-|-|-|
| `POST /join`, `/login` | anyone | Takes a `name` (not an email address) and a `password`, and returns a bearer `token`. `POST /logout` ends it |
| `POST /password` | any account | Takes its `password` and a `new_password`, ends all of its sessions, and returns a new `token` |
| `POST /keys`, `GET /keys`, `DELETE /keys/:id` | tenant | Collectors' keys |
| `POST /circuits` | anyone in `TENANTS`, or any account if that isn't set | Adds a circuit, and makes the caller its tenant |
| `GET /circuits`, `/circuits/:id` | viewer | The circuits that the caller may see |
| `GET /healthz` | anyone | Says that the server is up |

These are under `/circuits/:id`:

| Route | Who | What it does |
|-|-|-|
| `POST /samples` | tenant, collector | Saves a batch. Send a sample once its interval has ended, since one that's over five minutes early gets the batch a 400 |
| `POST /withdrawals` | tenant | Withdraws the samples from `start` up to `end`, with a `note` |
| `GET /withdrawals` | viewer | The `withdrawals`, oldest first |
| `PUT /rule` | tenant | Sets `loss_threshold` and `run_length`, and reprocesses every month |
| `GET /viewers`, `PUT` and `DELETE /viewers/:name` | tenant | Shares the circuit |
| `POST /maintenance`, `DELETE /maintenance/:window_id` | tenant | Declares a window (`start`, `end` and a `note`), or removes it |
| `GET /maintenance` | viewer | The windows, and when each was declared |
| `PUT` and `DELETE /terms/:month` | tenant | Sets the `promised_percent` and `credits` that apply from that month until the next that has its own, or removes them |
| `GET /terms` | viewer | The `terms` in month order, each with its `from` month |
| `GET /reports`, `/reports/:month`, `/reports.csv` | viewer | Monthly figures. `is_current` is false while a recomputation may still change them. In the CSV, a month that's waiting for its first report has only its `month`, and `false` |
| `GET /reports/:month/periods` | viewer | Stretches of intervals with the same reason. `?label=unavailable` filters them |
| `GET /reports/:month/intervals`, `…/intervals.csv` | viewer | Each interval's label, reason and frames |
| `POST /reports/:month/statements` | tenant | Issues the month as it's now reported, with an optional `note` of up to 500 characters |
| `GET /reports/:month/statements`, `…/statements/:version` | viewer | The month's `statements`, oldest first, or one of them |
| `GET …/statements/:version/periods`, `…/intervals.csv` | viewer | As the report's were at issue, without `is_current` and `computed_at` |
| `GET /events` | viewer | Server-sent events: `changed` at once, and when a recomputation finishes, terms change or a statement is issued |

A long list takes a `limit` of up to 1,000 and returns `next`. Pass that as `from` for periods and intervals, and as `cursor` for circuits, windows and withdrawals.

Each page of a report's periods or intervals has its `is_current` and `computed_at`. If `computed_at` differs between pages, the month was recomputed in between. Every row of a report's intervals.csv ends with its `is_current` from when the export began.

Labels come with just the frames that they were computed from. There's one limit: labels that were saved by a release from before statements don't record which intervals under a window had a sample. So while such a month is waiting to be recomputed, its `maintenance` intervals are shown with no frames.

| Label | Reason | The interval |
|-|-|-|
| available | `clean` | isn't lossy |
| available | `brief_loss` | is lossy, in a run too short to start an outage |
| unavailable | `lossy` | is lossy, during an outage |
| unavailable | `awaiting_recovery` | is clean, in a run too short to end the outage |
| excluded | `maintenance` | overlaps a window |
| excluded | `no_sample` | has no sample |

## How sure it is

The proofs take the word of Stet's store and calendar, and say nothing of a call that panics. A proof about a function doesn't show that a route passes it the right values, or sends its answer. That's only tested.

Below, a *stale* month is one that's waiting for a background job to recompute it.

**Proved for every route and job,** including those added later:
- A stored sample is never changed. It's removed only by a withdrawal that's recorded in the same change, and whose range it starts in. A withdrawal is never changed or removed.
- The frames that were stored when a statement was issued stay on the disk, whatever is withdrawn. Reading them back is only tested.
- A circuit is never removed, and keeps its tenant and its interval.
- No sample is added more than five minutes before its interval ends, by the server's clock.
- When the operator has named the tenants, nobody else adds a circuit. Reading `TENANTS`, matching its names to accounts, and that those accounts are let in, are only tested.
- A circuit's rows belong to its tenant, and only that tenant changes the circuit, its withdrawals, its windows, its reports, its terms and its statements.
- A month becomes stale when it gains or loses a sample. A month that has a report also does when its rule or its maintenance changes, or when a later sample that could complete or break one of its runs is added or withdrawn.
- A month that has a report, or is waiting for its first, is never forgotten. So every month with a sample is one or the other.
- A stored statement is never changed or removed, and nor are its labels.
- A statement is added only once its month has ended, and while neither that month nor an earlier one is stale. It has the report's figures and labels, and the right verdict and credit for the terms that then apply.
- A statement's figures count its own labels. For a report that an earlier release saved, this takes it that the report's did.

**Proved for the functions that take a batch:**
- A sample is valid exactly when it meets the rules in NOTES.md, and is filed under the interval that it starts.
- Storing a batch's samples fails exactly when they contradict a stored one or each other. Otherwise each of them reads back, and no other interval changes. The quota is applied after that, and is only tested.

**Proved for the functions that withdraw samples:**
- A range is taken exactly when its end is after its start, by at most 10,000 intervals.
- A withdrawal is refused if no sample starts in its range. Otherwise it removes every sample that does, and no other. Its note and the limit of 10,000 withdrawals can still refuse it. The rules for its note and its `withdrawn` count are only tested.

**Proved for the functions that compute a report:**
- The month has just the intervals of that calendar month in UTC, and is worked out from the stored samples and windows, and from how the circuit's last report ended.
- An interval is lossy exactly when its loss ratio exceeds the threshold, and is in maintenance exactly when a window overlaps it.
- Each interval gets one label. It's excluded if it's in maintenance or has no sample. Otherwise it's unavailable from the start of a long enough lossy run until the start of a long enough clean one. Its reason is the one in the table above.
- Filling gaps changes no other interval's label before the start of the first run that it completes.
- Working out one month at a time gives the same downtime as working out the circuit's whole history, if each is told correctly how the last one ended. Carrying an outage across a month with no samples is only tested.
- The figures count every interval once. The percentage is rounded down, and is 100 only if no interval is unavailable.
- Labels read back the same from the packed form in which they're stored.
- A circuit's earliest stale month is recomputed first. If a job finds that the month has changed while it ran, the month stays stale. That it notices every such change is only tested.
- If a month's new report changes whether the next one begins in an outage, that one becomes stale.
- A report says that it's current exactly when neither its month nor an earlier one is stale.
- The months that are found for reports.csv are just those that have a report or are waiting for their first. Their order, and writing their rows, are only tested.

**Proved for the functions that judge a month, and compare it with its statement:**
- Credits are taken exactly when no two have the same `below` and none is above the promise, and are kept as they were given.
- The terms that are found for a month are the latest that start no later.
- The verdict and credit are those in the table above, by the exact ratios. A month that isn't missed is owed nothing, and one with no unavailable interval isn't missed.
- A job records exactly which intervals under a window have no sample, so that a statement can leave out samples that come later. For a month that was computed before there were statements, they're found just before it's issued, and that they're still right by then is only tested.
- A job finds that a month's intervals match its latest statement only if they have the same reasons, and the same ones have no sample. It always finds a match then, if each of the month's samples has the frames that were kept for that statement, whatever has been withdrawn or sent again since, in any month. That it finds no match when a sample has been replaced by one with other frames is only tested.
- A report gives its month's latest version. `statement_stands` is null exactly when there's none, or the report isn't current.

**Proved for the functions that grant access:** only a circuit's tenant and viewers may see it, only its tenant may change it, and only its tenant and that tenant's collectors may upload to it. An outsider gets the same answers whether or not the circuit exists. This trusts sign-in. The compiler checks that a route has to pass one of these functions to look inside a stored row, though not to count rows or read their ids.

**Checked at run time, on every change:** only a tenant and its collectors change its samples, its use of the quota and which of its months are stale, a month's versions count up from 1, and the limits on circuits, windows, withdrawals, terms and statements hold.

**Only tested:**
- That a current report has everything that was acknowledged, and is as if withdrawn samples had never been sent. The steps above are proved one at a time, but not that they add up to this. It also depends on a month staying stale until it's recomputed, and on a tenant's jobs never overlapping. A plain model judges each report that says it's current while other months wait, with jobs and changes interleaved. It also judges the final reports after crashes and disk faults.
- That a statement has everything that was acknowledged, which rests on that too. The same goes for `statement_stands` being true at just the right times. A plain model judges both through changes and restarts, and other tests issue from several clients at once, and under disk faults.
- That a statement's export has the frames as they were at issue. They aren't copied, but read from the samples and from an archive of those that were withdrawn, leaving out those that came later. The same goes for a report's intervals, even when it's out of date or its export is under way.
- The order of the refusals to issue, that a correction needs a note, and the ranges of the numbers in terms.
- That periods, intervals and intervals.csv give their report's `is_current`. The model judges those labels too.
- What each route sends: the JSON, the CSV and live events. That includes showing viewers every withdrawal.
- That a new password shuts out the old one and every earlier session, through crashes, disk faults and logins at the same moment.
- That sharing and unsharing add and remove the account that's named.
- That no route's reply tells an outsider about a circuit, or tells a viewer who else has it. How long a reply takes isn't tested.
- Turns among tenants, with one large carrier and with more carriers than there are workers, and that a carrier's backlog and windows don't use up the memory.
- That a month which keeps failing holds up only its own circuit, and is tried again, with up to 200 such circuits.
- The limits on samples, viewers and exports, and that withdrawn samples still count.
