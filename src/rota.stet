// Says whose turn it is to have a month recomputed, and when.
//
// - A tenant has one job at a time. So however large its backlog is, it takes one place in the
//   queue or one worker, and its months are saved in order.
// - That job is for a circuit whose retry is due, or else for the next in turn that hasn't failed.
// - A tenant's failed circuits share one pause. So however many there are, their retries take no
//   more of its turns, or of the server's memory, than one circuit's would.
import tasks
import server/store
import ./state { database }

// While there's a backlog, this is the longest that a newcomer goes unnoticed.
pub const scan_interval = 50ms

const pause_after_failure = 5s

// How many marks are read at a time, when looking for a circuit that hasn't failed.
const marks_per_read = 100

pub data Job { tenant: Text }

// How a job ended.
pub type Ending =
  | recomputed(circuit: Text)
  | failed(circuit: Text)
  | nothing_due  // Any stale circuits have failed, and it's too soon for a retry.
  | unreadable   // The tenant's stale months couldn't be read.

// One tenant's circuits.
data Circuits {
  latest: Text = "",                      // the last that had a job which wasn't a retry
  failed: Set<Text> = Set(),              // those whose last job failed
  retries: Deque<Text> = Deque(),         // the same ones, in the order that they'll be tried
  no_retry_until: MonotonicTime? = none,  // This holds back only those.
}

// These are by tenant. `no_job_until` holds back all of a tenant's circuits, after a job that found
// none to work on, so that it doesn't keep a worker busy with looking.
pub type Rota {
  busy: Set<Text> = Set(),
  no_job_until: Map<Text, MonotonicTime> = Map(),
  circuits: Map<Text, Circuits> = Map(),
  job_ended: tasks.Notify,
}

pub fn Rota.new(job_ended: tasks.Notify) -> Rota { Rota { job_ended } }

pub shared port Turns = Rota { begin_jobs, end_job, due_retry, latest_circuit, first_sound }

// Returns those of the waiting jobs whose tenants are free to start another.
pub fn Rota.begin_jobs(edit self, waiting: [Job], now: MonotonicTime) -> List<Job> {
  // No tenant gets a second job until `end_job` is called for its first.
  claim every job in result { not (old @busy).has(job.tenant) }
  claim every i in 0..result.size {
    every j in 0..i { result[i].tenant != result[j].tenant }
  }

  claim every tenant: Text {
    @busy.has(tenant) == ((old @busy).has(tenant) or result.any(job => job.tenant == tenant))
  }

  @no_job_until.retain((_, until) => now < until)
  var jobs = List<Job>()
  for next in waiting {
    invariant every other: Text {
      @busy.has(other) == ((old @busy).has(other) or jobs.any(job => job.tenant == other))
    }

    if @busy.has(next.tenant) or @no_job_until.has(next.tenant) { continue }
    @busy.add(next.tenant)
    jobs.push(next)
  }

  jobs
}

// The job's circuit has to be the one that `next_circuit` gave it.
pub fn Rota.end_job(edit self, tenant: Str, ending: Ending, now: MonotonicTime) {
  edit own = @circuits.get_or_insert(tenant, Circuits {})
  match ending {
    :recomputed(circuit) => {
      own.use_turn(circuit)
      own.failed.swap_remove(circuit)
    }
    :failed(circuit) => {
      own.use_turn(circuit)

      // A first failure may have been bad luck, so it isn't kept behind those that keep failing.
      if own.failed.has(circuit) {
        own.retries.push_back(circuit)
      } else {
        own.retries.push_front(circuit)
      }

      own.failed.add(circuit)
      own.no_retry_until = now + pause_after_failure
    }
    :nothing_due => @no_job_until[tenant] = now + scan_interval
    :unreadable => @no_job_until[tenant] = now + pause_after_failure
  }

  @busy.swap_remove(tenant)
  @job_ended.wake_all()
}

// A retry leaves the front of its queue, and any other job moves the others' turns on.
fn Circuits.use_turn(edit self, circuit: Str) {
  if @failed.has(circuit) { @retries.pop_front() } else { @latest = circuit }
}

// Returns the circuit that a tenant's job is for, if any is due.
pub fn next_circuit(tenant: Str) -> Text? {
  Turns.due_retry(tenant, Clock.monotonic())
    else sound_circuit_after(tenant, Turns.latest_circuit(tenant))
    else sound_circuit_after(tenant, "")
}

fn Rota.due_retry(self, tenant: Str, now: MonotonicTime) -> Text? {
  own = try @circuits.get(tenant)
  if own.no_retry_until is some(until) and now < until { return none }
  own.retries.first()
}

fn Rota.latest_circuit(self, tenant: Str) -> Text { @circuits.get(tenant)?.latest else "" }

// Returns the tenant's next circuit after `start` that has a stale month, and hasn't failed.
fn sound_circuit_after(tenant: Str, start: Str) -> Text? {
  var last: Text = start
  loop {
    marked = store.read_state(database.state(), state => {
      marks = state.stale.all().under(tenant).after((tenant, last))
      marks.limit(marks_per_read).keys().map(key => key.1)
    })

    if Turns.first_sound(tenant, marked) is some(circuit) { return circuit }
    last = try marked.last()
  }
}

// Returns the first of the circuits whose last job didn't fail.
fn Rota.first_sound(self, tenant: Str, circuits: [Text]) -> Text? {
  own = @circuits.get(tenant) else return circuits.first()
  circuits.first_where(circuit => not own.failed.has(circuit))
}
