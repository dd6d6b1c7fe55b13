// The route that takes batches of samples, from a tenant or its collectors.
import error
import json { Json }
import settings
import server/http { Request, Response, SignedIn }
import server/verbs { Verbs }
import ../access
import ../calendar { Calendar }
import ../rule { Sample }
import ../samples
import ../staleness
import ../state { database }

// How many samples each tenant may store.
pub data Quota { samples: Int }

// How far ahead of ours a probe's clock may be. A sample can't be replaced, so one that's sent any
// sooner before its interval ends would keep out the whole interval's. Claims spell out their own
// `5m`, so that they judge this number and don't follow it.
const clock_tolerance = 5m

pub fn add_routes(edit router: http.Router<Text>) {
  router.with(http.Options { max_body: 2_000_000, caller_kinds: ["_", "team_key"] }, group => {
    group.write("POST /circuits/:id/samples", upload)
  })
}

data Reading is Json { start: Moment, sent: u32, lost: u32 }
type Readings = List<Reading> where it.size <= 10_000, "can have at most 10,000 samples"
data Batch is Json { samples: Readings }
data Receipt is Json { added: Int, repeated: Int }

// Saves all of a batch, or none of it.
fn upload(caller: SignedIn<Text>, request: Request, id: Str, batch: Batch) -> Response {
  quota = settings.Given<Quota>.get().samples
  database.write(request, caller, (state, tx) => {
    permit = access.to_upload(state, tx, caller, id)
    checked = List.filled_by(batch.samples.size, at => {
      check_reading(batch.samples[at], at, permit.circuit.calendar(), tx.now)
    })

    added = samples.add(edit state, permit, checked)
    samples.charge(edit state, permit, added.size, quota)
    staleness.mark_intervals(edit state, edit tx, permit, added)
    http.json_of(200, Receipt { added: added.size, repeated: checked.size - added.size })
  })
}

// Returns the interval and sample of the reading at position `at` in a batch, or fails with 400.
fn check_reading(reading: Reading, at: Int, calendar: Calendar, now: Moment) -> (Int, Sample) {
  // A sample is filed under the interval that it starts, with the frames that were reported.
  claim if succeeds {
    calendar.micros_at(result.0) == reading.start.micros()
      and result.1.sent == reading.sent
      and result.1.lost == reading.lost
  }

  // Every real measurement of a real interval is taken, and nothing else is.
  claim succeeds
    == (Moment.epoch() <= reading.start
      and reading.start + 1s * calendar.interval_seconds <= now + 5m
      and reading.start.micros() % (calendar.interval_seconds * 1_000_000) == 0
      and 1 <= reading.sent
      and reading.lost <= reading.sent)

  Reading { start, sent, lost } = reading
  interval = calendar.interval_at(start)
  error.check(start >= Moment.epoch(), "samples[{at}] is from before 1970.", code: "bad_start")
  error.check(
    calendar.start_of(interval + 1) <= now + clock_tolerance,
    "samples[{at}] is too early, since its interval hasn't ended.",
    code: "bad_start",
  )
  error.check(
    calendar.start_of(interval) == start,
    "samples[{at}] isn't at the start of an interval.",
    code: "bad_start",
  )
  error.check(sent >= 1, "samples[{at}] sent no frames.", code: "bad_frames")
  error.check(lost <= sent, "samples[{at}] lost more frames than it sent.", code: "bad_frames")
  (interval, Sample { sent, lost })
}
