# Reviews

## 2027-01-07, at e2ae398
I found one small bug. It changes no label, figure, verdict or statement.

### Bug: under a window, an export shows a sample that came after it began
**Input:**
1. Add a circuit with one-second intervals, threshold 0.1 and run length 2. Upload a clean sample for 2026-06-01T00:00:00Z.
2. Declare a window from 2026-06-30T23:59:59Z to 2026-07-01T00:00:00Z, and wait until June is current.
3. Begin `GET …/reports/2026-06/intervals.csv`, and read only its headers.
4. Upload 2026-06-30T23:59:58Z and 23:59:59Z in one batch, each with 7 frames sent and 7 lost. Then read the rest of the export.

**Right answer:** neither row has frames. NOTES.md says that out-of-date labels "keep the frames that they were computed from", and "so does an export that's under way". README.md said that both leave out samples that came later.

**What it did:** it showed half of the batch, in rows that say they're current. June was never in this state. Before the batch neither row had frames, and after it the first is `unavailable,lossy,7,7`.

    2026-06-30T23:59:58Z,excluded,no_sample,,,true
    2026-06-30T23:59:59Z,excluded,maintenance,7,7,true

An out-of-date report's `/intervals` does the same. Give a daily circuit the 10,000 days up to 2026-06-01, and a window over 2026-06-03. Once it's current, PUT its rule, upload June 2 and 3, and read June's intervals at once. June 3 has the new frames and June 2 doesn't, under the old `computed_at`.

### For the owner to decide
The ticket allows each of these, and I saw each happen. They use its June, with hourly samples and a promise of 99.5.
1. **A collector's retry undoes a withdrawal.** After the four faulty hours are withdrawn, the same batch gets 200, June is `missed` again, and the right figures get 409. Nothing warns that withdrawn figures have come back. Should figures that were withdrawn be taken only from the tenant?
2. **A withdrawal can make a real outage `met`.** A seven-hour outage is `missed`, with a credit of 10. Withdraw its second, fourth and sixth hours, and June is 100 and `met`, with no credit. The owner has accepted that gaps break up a run, but the tenant can now choose where they fall.
3. **A customer can't check what was withdrawn.** Withdraw those seven hours and upload clean ones, and June is 100 and `met`, with no gap. The report and its exports show no sign of it. The list of withdrawals has the range and the note, but the old frames can be read only if a statement had been issued. Should a report count its withdrawals, or a viewer see their frames?
4. **Repeating a withdrawal removes the right figures,** if they've arrived since. June goes from `met` to `unproven`. With the same `idempotency-key` header, the repeat gets the first reply and removes nothing, even after a crash. README.md doesn't mention that header. Should it?

### What I tried, and found right
- 361 random histories against a model that I wrote for this review: batches, withdrawals, refills, windows, rules, terms and statements, around the ends of months. 161 ran with occasional `kill -9`, and 200 ran eight at a time for four tenants. Labels, frames, verdicts, `statement_stands` and every statement's export agreed.
- Sixteen callers at once that withdraw, issue or upload conflicting samples. One won each time.
- Outsiders, viewers and collectors on the withdrawal routes, another circuit's cursor, unsharing during an export and an event stream, `TENANTS`, `MAX_SAMPLES`, and a second server on the same data.
- The years 0 and 9999, offsets, leap seconds, fractions of a microsecond, exponents, repeated fields, and odd names and notes. A note of just a zero-width space isn't taken as blank.
- Months of one-second intervals that flap every second: issued, withdrawn, exported eight at once, and reprocessed across a restart. A batch that fills 10,000 scattered gaps takes about 1 s. A small tenant's report was ready within 0.2 s while a large one uploaded or reprocessed.
- One slowdown crosses tenants, though nothing failed. After one tenant issued such a month, another's list of 657 reports took 0.8 s in place of 0.01 s, and 32 of those at once took 8 s. A list of 24 took 0.05 s.

I didn't try a full or damaged disk, or data from an earlier release.

## 2027-01-07, at 97298c9
I looked where the review above didn't, and found two small bugs. Neither loses data or gives a wrong figure. The code hasn't changed, so the bug above is still open.

### Bug 1: while one month can't be recomputed, its tenant's other circuits take 5 s a month
**Input:**
1. Start the server with `STET_MEMORY=128M`.
2. Add a circuit with one-second intervals, threshold 0.1 and run length 10. Upload a clean sample for every other second of July 2026. Each batch gets 200, but July never becomes current, and the log keeps saying "the work ran out of memory".
3. As the same tenant, add a daily circuit. Upload a clean sample for each day of 2024 and 2025, in one batch, and wait until it has no `pending_months`.

**Right answer:** the 24 reports are ready at once. They take 0.04 s before step 2, and 0.04 s for another tenant after it. They don't depend on July, and NOTES.md says that a tenant's circuits take turns.

**What it did:** they took 119 s. At that rate, a month's close on 1,000 sound circuits would take over an hour. July still wasn't current after a restart, until I gave the server 256M.

It doesn't need a small memory. With the default, I flipped one bit in a file under `store/`, and PUT the rule of the circuit whose samples it damaged. Step 3 then took 119 s too.

### Bug 2: a month with very many windows, computed before there were statements, may be refused with 422
**Input:**
1. On a build of 6a3cb17, add two circuits like the one in step 2 above, with the same samples.
2. Give the first a window over all of July. Give the second 10,000 windows of 30 s, one every 260 s from July's start.
3. Wait until both are current, stop the server, and start today's build on its data.
4. `POST …/reports/2026-07/statements` for the second circuit.

**Right answer:** 201. July has ended and is current, so none of README.md's refusals applies, and the windows are within their limit.

**What it did:** in two of five runs, it answered 422 `over_cpu` after 1 s, saying "ask for less at once". Retries and a restart got the same. After a PUT of the unchanged rule, it was issued in 0.15 s. The other three runs got 201, and so did every run with 3,000 windows or fewer.

### For the owner to decide
NOTES.md allows the first three, and I saw each happen.
1. **Gaps can keep a healthy circuit down for months.** README.md warns only that they can hide an outage. Take one-minute intervals, run length 10, and a real outage in June's first ten minutes. After it no frame is lost, but every tenth sample is missing. June and July are both 0% and `missed`, with the largest credit. Should a gap end a clean run?
2. **A window of one microsecond can turn `missed` into `met`.** In the ticket's June, declare one at the start of the four lossy hours. It excludes that whole hour, so June is 99.582753, with no credit. Should a window have to cover more of an interval?
3. **Samples that are on time can hold up a month too,** though NOTES.md speaks only of late ones. I gave 200 one-second circuits a run length of 3,600, and uploaded July's first samples once a second, on a busy machine. After a minute, 88 still got 409 for July.
4. **A leaked password can't be replaced.** No route changes one, and logging out leaves the account's other sessions working. Circuits can't move to another account, so whoever has the password can withdraw samples and issue statements for good. Should there be such a route?

### What I tried, and found right
- **Earlier releases' data:** 90 random histories, against a model of my own. Each went through one to four of f2f3eaa, 4fa18f3, 6a3cb17 and 399c1aa, and then today's build, with a backlog and often a `kill -9` at each upgrade. Labels, lost frames, windows, viewers, keys, statements' exports and `statement_stands` agreed.
- **No room to write,** by a limit on the size of files, since I couldn't fill a real disk. Batches, withdrawals and logins got 507, while reading, unsharing and revoking a key worked. Once there was room, reports caught up with just what had been acknowledged.
- **Damage:** each data file with a bit flipped, cut short, emptied or removed. The server refused to start, gave the same answers, or broke off an export so that the client could tell.
- **Size:** 100 statements of a month that flaps every second, 10,000 withdrawals and refills of the same range, and 500 tenants with backlogs, among which a small tenant waited 0.6 s at most. With 128M to 512M, 64 readers of that month at once mostly got 503, but another tenant's uploads were all taken.
- **Access and odd input:** revoking a key during eight streams of uploads, sharing with odd names, and odd months, versions, queries and rules. An event stream ended 21 s after its session logged out.

I didn't try a clock that jumps.
