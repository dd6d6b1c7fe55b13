# Ethernet availability reports

This is an HTTP service for carriers that promise availability on Ethernet circuits, and for their customers, who want to check it. A carrier's collectors upload how many frames each circuit lost in each short interval. The service works out when the circuit was unavailable, and reports on each calendar month in UTC. The customer's engineers can see why each interval counted as it did, and export that. A carrier can also set the availability that it promises, and issue each month as a statement that never changes.

An interval is *lossy* if it loses more than the circuit's `loss_threshold`. A run of `run_length` lossy intervals makes the circuit unavailable from the first of them, and an equally long clean run makes it available again. A *gap* is an interval that has no sample. Gaps and maintenance windows are left out of the percentage.

The service has no web pages of its own. It gives a page its data, and an event stream that says when to read that again. NOTES.md has the finer rules and limits.

## Getting a first report

Build the server and start it. Before you let strangers reach it, read [Running a real server](#running-a-real-server).

    stet build
    tmp/main

Then run this in another terminal. It needs Python 3, and curl 7.82 or later.

    url=http://127.0.0.1:8080
    field() { python3 -c "import json, sys; print(json.load(sys.stdin)['$1'])"; }

    # A carrier signs up, adds a circuit and makes a key for its collector.
    token=$(curl -s $url/join --json '{"name": "carrier", "password": "a long password"}' | field token)
    circuit=$url/circuits/$(curl -s $url/circuits --oauth2-bearer $token --json '{"name": "Leeds to York",
      "interval_seconds": 60, "rule": {"loss_threshold": 0.1, "run_length": 2}}' | field id)
    key=$(curl -s $url/keys --oauth2-bearer $token \
      --json '{"label": "probes", "password": "a long password"}' | field key)

    # The collector uploads a batch.
    curl -s $circuit/samples --oauth2-bearer $key --json '{"samples": [
      {"start": "2026-12-01T00:00:00Z", "sent": 600, "lost": 0},
      {"start": "2026-12-01T00:01:00Z", "sent": 600, "lost": 300},
      {"start": "2026-12-01T00:02:00Z", "sent": 600, "lost": 600}]}'

    # A moment later, December is 33.333333% available.
    sleep 1
    curl -s $circuit/reports/2026-12 --oauth2-bearer $token
    curl -s "$circuit/reports/2026-12/periods?label=unavailable" --oauth2-bearer $token
    curl -s $circuit/reports.csv --oauth2-bearer $token

The carrier is this circuit's *tenant*. To let a customer's engineer read it, have them sign up too, and then send `PUT $circuit/viewers/NAME` with their name.

## Closing a month

This goes on from the example above, once December has ended.

    # The carrier promises 99.5% from January 2026, and credits 10% below that, or 25% below 99%.
    curl -s -X PUT $circuit/terms/2026-01 --oauth2-bearer $token --json '{"promised_percent": 99.5,
      "credits": [{"below": 99.5, "percent": 10}, {"below": 99, "percent": 25}]}'

    # December is `missed`, with a credit of 25%. It's issued as version 1.
    december=$circuit/reports/2026-12
    curl -s -X POST $december/statements --oauth2-bearer $token

    # A late window covers the outage. The report changes, and `statement_stands` is false.
    curl -s $circuit/maintenance --oauth2-bearer $token \
      --json '{"start": "2026-12-01T00:01:00Z", "end": "2026-12-01T00:03:00Z"}'
    sleep 1
    curl -s $december --oauth2-bearer $token

    # The correction is version 2. It's `unproven`, since most of the month has no samples.
    curl -s $december/statements --oauth2-bearer $token --json '{"note": "Agreed works"}'

    # Version 1 is as it was, and so are its labels and frames.
    curl -s $december/statements/1 --oauth2-bearer $token
    curl -s "$december/statements/1/periods?label=unavailable" --oauth2-bearer $token
    curl -s $december/statements/1/intervals.csv --oauth2-bearer $token

Every number in the terms is from 0 to 100, with at most six decimal places. There may be up to ten credits. No two have the same `below`, and none has it above the promise.

Each report has these fields. The first three are null if no terms apply.

| Field | What it says |
|-|-|
| `promised_percent` | The promise, from the latest terms that start in that month or earlier |
| `verdict` | `missed` if availability is below the promise. Otherwise `unproven` if it's null, or would be below the promise with every `no_sample` interval counted as unavailable. Otherwise `met` |
| `credit_percent` | The largest `percent` among the credits whose `below` is above the availability, or 0 |
| `statement_version` | The month's latest statement, or null |
| `statement_stands` | Whether the rule, the promise, the credits, and every interval's reason and frames are as in that statement. It's null if there's none, or the report isn't current |

Gaps break up a run, so a month can be `met` though they hide a longer outage. With a run length of 2, a seven-hour cut in which every other hourly sample is missing has four `brief_loss` hours and three silent ones. June is then `met` at a promise of 99.5, and would be `missed` with those three samples.

Gaps can prolong an outage as well as hide one, since they break up the clean run that would end it. With a run length of 10, if every tenth sample is missing after an outage, the circuit stays unavailable for as long as that goes on. Whole months can then be 0%, though no more frames are lost. This shows as `awaiting_recovery` in the periods and intervals. Sending the missing samples mends it, from the start of the first long enough clean run that they complete.

A statement has its `version`, `issued_at`, `note` and `credits`, and the report's fields except `is_current` and the last two above. Issuing locks nothing. It's refused by the first of these that applies:

| Refusal | When |
|-|-|
| 404 `no_samples` | The month has never had a sample |
| 409 `month_open` | The month hasn't ended |
| 409 `not_ready` | Its report is missing, or isn't current |
| 409 `unchanged` | Its latest statement still stands, so a retry is safe |
| 400 `note_needed` | It's a correction, and its note is absent or blank |
| 409 | The month already has 100 statements |

## Withdrawing a faulty probe's samples

A batch never replaces a sample, so the tenant withdraws the wrong ones first. This goes on from the examples above.

    # A faulty probe reports every frame lost for two minutes, so they're unavailable.
    curl -s $circuit/samples --oauth2-bearer $key --json '{"samples": [
      {"start": "2026-12-02T00:00:00Z", "sent": 600, "lost": 600},
      {"start": "2026-12-02T00:01:00Z", "sent": 600, "lost": 600}]}'

    # The carrier withdraws them, which its collector can't do. `withdrawn` is 2.
    curl -s $circuit/withdrawals --oauth2-bearer $token --json '{"start": "2026-12-02T00:00:00Z",
      "end": "2026-12-02T00:02:00Z", "note": "Faulty probe"}'

    # Those minutes now have no sample, so the right figures are taken. `added` is 2.
    curl -s $circuit/samples --oauth2-bearer $key --json '{"samples": [
      {"start": "2026-12-02T00:00:00Z", "sent": 600, "lost": 0},
      {"start": "2026-12-02T00:01:00Z", "sent": 600, "lost": 0}]}'

    # December is recomputed, and every viewer can see the withdrawal.
    sleep 1
    curl -s $december --oauth2-bearer $token
    curl -s $circuit/withdrawals --oauth2-bearer $token

It takes each sample that starts at or after `start` and before `end`, and returns those with the `note`, `withdrawn_at` and the count as `withdrawn`. A statement that's already issued keeps its frames, so issue a correction if it no longer stands.

A withdrawal can't be undone or deleted, and its samples stay on the disk. Stop a collector from sending the faulty batch again, since that would now be taken.

**Send each withdrawal with an `idempotency-key` header of its own,** such as `-H 'idempotency-key: probe-7-december-2'`. If its reply is lost, it's then safe to repeat for 24 hours, even after a crash. The same request with the same key takes nothing more. It gets the first reply again, or 409 `already_done` if the server was too short of memory or disk to keep that. A different request with that key gets 409 `key_reused`. Without the header, or after 24 hours, look at the list before you repeat a withdrawal, or it may take the right figures too.

| Refusal | When |
|-|-|
| 400 | `end` isn't after `start`, or is over 10,000 intervals after it. Or the note is absent, blank or over 500 characters |
| 409 `nothing_to_withdraw` | The range has no samples. Nothing is recorded |
| 409 | The circuit already has 10,000 withdrawals |

## Running a real server

The server listens on `HOST`:`PORT` (127.0.0.1:8080) and keeps its data in the folder `DATA` (data). `MAX_SAMPLES` is how many samples each tenant may store (10 billion), counting those that it has withdrawn.

`STET_MEMORY` limits its memory, as in `STET_MEMORY=2G`. While three quarters of that is in use, a large request from any tenant may get 503 with a `Retry-After` header, and has to be sent again. With 64M, a batch that spans hundreds of months is large enough, if others arrive with it.

**On a server that strangers can reach, set `TENANTS`** to the accounts that may add circuits, as in `TENANTS="northline, southwire"`, and restart it when the list changes. Any other account gets 403 `not_a_tenant` for a new circuit. If it names nobody, even if it's empty, nobody may add one. If it isn't set, anyone may, so strangers can fill the memory with circuits or pose as a carrier. Names match as they do at login, whatever their case, and spaces around them are ignored.

**List a name only once its carrier has signed up.** Otherwise whoever signs up with it first is a tenant.

`TENANTS` governs nothing else, so a stranger can still:
- Sign up, at 600 accounts an hour from each address, and make 100 keys for each. Those are kept in memory, and an hour's worth takes about 30 MB, so in time they can fill it. Limit `POST /join` in a proxy if that matters.
- Take a name that looks like a carrier's or an engineer's, and read any circuit that's shared with it by mistake.
- Go on using any circuits that they added before it was set, which includes uploading to them and sharing them into anyone's list.
- Keep the server busy with requests, and make its log grow.

## After a password leaks

Change it like this, which goes on from the first example.

    token=$(curl -s $url/password --oauth2-bearer $token \
      --json '{"password": "a long password", "new_password": "a better secret"}' | field token)

The old password stops working, and all of the account's earlier sessions end, as if they had logged out. As after a logout, an event stream or an export that's already open may go on for up to 30 s. A wrong `password` gets 403, and a `new_password` that signing up would refuse gets 400. Neither changes anything.

**Collectors' keys keep working, and circuits stay shared, so check both.** Whoever had the password could have made a key or added a viewer. Look at `GET /keys`, and at `GET /circuits/:id/viewers` for each circuit, and delete any that you don't know.

**There's no reset for someone who's locked out,** whether they've forgotten the password or someone else has changed it.

## Routes

Times are RFC 3339, and a month is written 2026-12. A *viewer* is a circuit's tenant, or an account that it's shared with.

| Route | Who | What it does |
|-|-|-|
| `POST /join`, `/login` | anyone | Takes a `name` (not an email address) and a `password`, and returns a bearer `token`. `POST /logout` ends it |
| `POST /password` | any account | Takes its `password` and a `new_password`, ends all of its sessions, and returns a new `token` |
| `POST /keys`, `GET /keys`, `DELETE /keys/:id` | tenant | Collectors' keys, which can only upload |
| `POST /circuits` | anyone in `TENANTS`, or any account if that isn't set | Adds a circuit, and makes the caller its tenant |
| `GET /circuits`, `/circuits/:id` | viewer | The circuits that the caller may see |
| `GET /healthz` | anyone | Says that the server is up |

These are under `/circuits/:id`:

| Route | Who | What it does |
|-|-|-|
| `POST /samples` | tenant, collector | Saves a batch. Send a sample once its interval has ended, since one that's over five minutes early gets the batch a 400 |
| `POST /withdrawals` | tenant | Withdraws the samples from `start` up to `end`, with a `note` |
| `GET /withdrawals` | viewer | The `withdrawals`, oldest first |
| `PUT /rule` | tenant | Sets `loss_threshold` and `run_length`, and reprocesses every month |
| `GET /viewers`, `PUT` and `DELETE /viewers/:name` | tenant | Shares the circuit |
| `POST /maintenance`, `DELETE /maintenance/:window_id` | tenant | Declares a window (`start`, `end` and a `note`), or removes it |
| `GET /maintenance` | viewer | The windows, and when each was declared |
| `PUT` and `DELETE /terms/:month` | tenant | Sets the `promised_percent` and `credits` that apply from that month until the next that has its own, or removes them |
| `GET /terms` | viewer | The `terms` in month order, each with its `from` month |
| `GET /reports`, `/reports/:month`, `/reports.csv` | viewer | Monthly figures. `is_current` is false while a recomputation may still change them. In the CSV, a month that's waiting for its first report has only its `month`, and `false` |
| `GET /reports/:month/periods` | viewer | Stretches of intervals with the same reason. `?label=unavailable` filters them |
| `GET /reports/:month/intervals`, `…/intervals.csv` | viewer | Each interval's label, reason and frames |
| `POST /reports/:month/statements` | tenant | Issues the month as it's now reported, with an optional `note` of up to 500 characters |
| `GET /reports/:month/statements`, `…/statements/:version` | viewer | The month's `statements`, oldest first, or one of them |
| `GET …/statements/:version/periods`, `…/intervals.csv` | viewer | As the report's were at issue, without `is_current` and `computed_at` |
| `GET /events` | viewer | Server-sent events: `changed` at once, and when a recomputation finishes, terms change or a statement is issued |

A long list takes a `limit` of up to 1,000 and returns `next`. Pass that as `from` for periods and intervals, and as `cursor` for circuits, windows and withdrawals.

Each page of a report's periods or intervals has its `is_current` and `computed_at`. If `computed_at` differs between pages, the month was recomputed in between. Every row of a report's intervals.csv ends with its `is_current` from when the export began.

Labels come with just the frames that they were computed from, even if those have since been withdrawn, and even in an export that's under way. There's one limit: labels that were saved by a release from before statements don't record which intervals under a window had a sample. So while such a month is waiting to be recomputed, its `maintenance` intervals are shown with no frames.

| Label | Reason | The interval |
|-|-|-|
| available | `clean` | isn't lossy |
| available | `brief_loss` | is lossy, in a run too short to start an outage |
| unavailable | `lossy` | is lossy, during an outage |
| unavailable | `awaiting_recovery` | is clean, in a run too short to end the outage |
| excluded | `maintenance` | overlaps a window |
| excluded | `no_sample` | has no sample |

## How sure it is

The proofs trust Stet's store, calendar and sign-in, and say nothing of a request or a job that panics.

**These are proved for every route and job,** including any that are added later:
- A sample is never changed, or taken more than five minutes before its interval ends by the server's clock. Only a recorded withdrawal that covers it can remove it, and that record never changes.
- A circuit is never removed, and keeps its tenant and its interval. Only that tenant changes it, or its withdrawals, windows, reports, terms and statements. When the operator has named the tenants, nobody else adds one.
- A change to samples, windows or the rule queues the months that it directly affects to be recomputed. Every month that has had a sample has a report or is waiting for one.
- A statement is issued only for a month that has ended and is current. It has that report's figures and labels, and the right verdict and credit. It never changes, and its frames stay on the disk.
- A statement's figures count its own labels. For a report that an earlier release saved, this assumes that the report's did.

**These are proved for the functions that do the work.** That the routes give those the right values, and send their answers, is only tested.
- Just the valid samples are accepted. Storing a batch fails exactly when it contradicts itself or a stored sample, and otherwise adds just its own samples. The quota can still refuse it.
- A withdrawal's range is checked as above, and it removes just the samples that start in it, unless its note or the limit of 10,000 refuses it.
- Given how the last report ended, each interval of a month gets one label and the right reason, and the figures count it once. The percentage is rounded down.
- Filling a gap changes no other label before the start of the run that it completes. Working a month at a time finds the same outages as working through the whole history, if each month is told correctly how the last one ended.
- A report says that it's current exactly when neither its month nor an earlier one is waiting to be recomputed.
- A month is judged by the latest terms that start no later, and gets the verdict and credit in the table above.
- A job finds that a month matches its latest statement only if it has the same reasons and gaps, and always does if it has the same frames too.
- Only a circuit's tenant and viewers may see it, and only its tenant and their collectors may upload to it. An outsider is refused in the same way whether or not it exists. A route needs this permission to look inside stored rows, though not to count them or read their ids.

**These are checked on every change, as the server runs.** Only a tenant and its collectors change its samples, its use of the quota and its queue of months. A month's versions count up from 1. The limits on circuits, windows, withdrawals, terms and statements hold.

**Everything else is only tested,** much of it against a plain model, and through crashes, disk faults and simultaneous requests. In particular, these aren't proved:
- The proved steps add up, so that a current report or a new statement has everything that was acknowledged, as if withdrawn samples had never been sent. That depends on a job noticing changes that are made while it runs, on a tenant's jobs never overlapping, and on carrying an outage across a month with no samples.
- Pages and exports show the frames that their labels came from, and say whether they're current. A statement of a month that was computed before there were statements leaves out later samples.
- `statement_stands` is true at just the right times, as when a sample is replaced by one with other frames.
- The JSON, the CSV and the events are right, including the order of rows and each withdrawal's count.
- The refusals to issue come in the order above, notes are required where they're said to be, and the limits on samples, viewers, exports and the numbers in terms hold.
- `TENANTS` lets in just the accounts that it names, sharing adds or removes the right account, a new password shuts out the old one and its sessions, and a repeated withdrawal is safe.
- No reply tells an outsider about a circuit, or a viewer who else has it. How long a reply takes isn't tested.
- Tenants take fair turns, a carrier's backlog and windows don't use up the memory, and a month that keeps failing is tried again and holds up only its own circuit, with up to 200 such circuits.

## Running the tests

The first command runs the tests in a few minutes. The other two are what a change has to pass, and take about 20 minutes in a new checkout. `--scripts` adds the scripts in test/, which run the built server with the largest inputs and with little memory.

    stet test
    stet prove --thorough
    stet test --thorough --scripts

The scripts in slow/ take a minute or more each, so those commands leave them out. Run each in an empty folder, with the built server in `PROGRAM` and a free port in `PORT`. slow/old_month.py builds an earlier release, so it needs the project's git history.

    stet build
    for script in "$PWD"/slow/*; do
      (export PROGRAM="$PWD/tmp/main" PORT=8090; cd "$(mktemp -d)" && "$script")
    done
