# Reviews

## 2027-01-07, at e2ae398
I found one small bug. It changes no label, figure, verdict or statement.

### Bug: under a window, an export shows a sample that came after it began
**Input:**
1. Add a circuit with one-second intervals, threshold 0.1 and run length 2. Upload a clean sample for 2026-06-01T00:00:00Z.
2. Declare a window from 2026-06-30T23:59:59Z to 2026-07-01T00:00:00Z, and wait until June is current.
3. Begin `GET …/reports/2026-06/intervals.csv`, and read only its headers.
4. Upload 2026-06-30T23:59:58Z and 23:59:59Z in one batch, each with 7 frames sent and 7 lost. Then read the rest of the export.

**Right answer:** neither row has frames. NOTES.md says that out-of-date labels "keep the frames that they were computed from", and "so does an export that's under way". README.md said that both leave out samples that came later.

**What it did:** it showed half of the batch, in rows that say they're current. June was never in this state. Before the batch neither row had frames, and after it the first is `unavailable,lossy,7,7`.

    2026-06-30T23:59:58Z,excluded,no_sample,,,true
    2026-06-30T23:59:59Z,excluded,maintenance,7,7,true

An out-of-date report's `/intervals` does the same. Give a daily circuit the 10,000 days up to 2026-06-01, and a window over 2026-06-03. Once it's current, PUT its rule, upload June 2 and 3, and read June's intervals at once. June 3 has the new frames and June 2 doesn't, under the old `computed_at`.

### For the owner to decide
The ticket allows each of these, and I saw each happen. They use its June, with hourly samples and a promise of 99.5.
1. **A collector's retry undoes a withdrawal.** After the four faulty hours are withdrawn, the same batch gets 200, June is `missed` again, and the right figures get 409. Nothing warns that withdrawn figures have come back. Should figures that were withdrawn be taken only from the tenant?
2. **A withdrawal can make a real outage `met`.** A seven-hour outage is `missed`, with a credit of 10. Withdraw its second, fourth and sixth hours, and June is 100 and `met`, with no credit. The owner has accepted that gaps break up a run, but the tenant can now choose where they fall.
3. **A customer can't check what was withdrawn.** Withdraw those seven hours and upload clean ones, and June is 100 and `met`, with no gap. The report and its exports show no sign of it. The list of withdrawals has the range and the note, but the old frames can be read only if a statement had been issued. Should a report count its withdrawals, or a viewer see their frames?
4. **Repeating a withdrawal removes the right figures,** if they've arrived since. June goes from `met` to `unproven`. With the same `idempotency-key` header, the repeat gets the first reply and removes nothing, even after a crash. README.md doesn't mention that header. Should it?

### What I tried, and found right
- 361 random histories against a model that I wrote for this review: batches, withdrawals, refills, windows, rules, terms and statements, around the ends of months. 161 ran with occasional `kill -9`, and 200 ran eight at a time for four tenants. Labels, frames, verdicts, `statement_stands` and every statement's export agreed.
- Sixteen callers at once that withdraw, issue or upload conflicting samples. One won each time.
- Outsiders, viewers and collectors on the withdrawal routes, another circuit's cursor, unsharing during an export and an event stream, `TENANTS`, `MAX_SAMPLES`, and a second server on the same data.
- The years 0 and 9999, offsets, leap seconds, fractions of a microsecond, exponents, repeated fields, and odd names and notes. A note of just a zero-width space isn't taken as blank.
- Months of one-second intervals that flap every second: issued, withdrawn, exported eight at once, and reprocessed across a restart. A batch that fills 10,000 scattered gaps takes about 1 s. A small tenant's report was ready within 0.2 s while a large one uploaded or reprocessed.
- One slowdown crosses tenants, though nothing failed. After one tenant issued such a month, another's list of 657 reports took 0.8 s in place of 0.01 s, and 32 of those at once took 8 s. A list of 24 took 0.05 s.

I didn't try a full or damaged disk, or data from an earlier release.
