// Recomputes stale months in the background, and gives tenants turns.
//
// A job is one month of one circuit, and a tenant has one job at a time. So however large its
// backlog is, it takes one place in the queue or one worker, and its months are saved in order.
// The queue is only in memory. What's left to do is the store's stale marks, which outlast a crash.
import runtime
import sha256
import system
import tasks
import server/http
import server/rules
import server/saved_state { Operator }
import server/store
import server/work_queue
import ./access
import ./recompute
import ./retries { pause_after_failure, Retries }
import ./state { database, State }

const workers = 4

// While there's a backlog, this is the longest that a newcomer goes unnoticed.
const scan_interval = 50ms

// How many marks are read at a time, when looking for a circuit that hasn't failed.
const marks_per_read = 100

data Job { tenant: Text }

locked port Jobs = work_queue.Queue<Job, ()>

// Whose turn it is. `latest` has each tenant's last circuit, so that its circuits take turns too.
type Rota {
  busy: Set<Text> = Set(),
  paused_until: Map<Text, MonotonicTime> = Map(),
  latest: Map<Text, Text> = Map(),
  retries: Map<Text, Retries> = Map(),
  job_ended: tasks.Notify,
}

shared port Turns = Rota { begin_jobs, end_job, latest_circuit, due_retry, first_sound, record }

// Returns those of the waiting jobs whose tenants are free to start another.
fn Rota.begin_jobs(edit self, waiting: [Job], now: MonotonicTime) -> List<Job> {
  // No tenant gets a second job until `end_job` is called for its first.
  claim every job in result { not (old @busy).has(job.tenant) }
  claim every i in 0..result.size {
    every j in 0..i { result[i].tenant != result[j].tenant }
  }

  claim every tenant: Text {
    @busy.has(tenant) == ((old @busy).has(tenant) or result.any(job => job.tenant == tenant))
  }

  @paused_until.retain((_, until) => now < until)
  var jobs = List<Job>()
  for next in waiting {
    invariant every other: Text {
      @busy.has(other) == ((old @busy).has(other) or jobs.any(job => job.tenant == other))
    }

    if @busy.has(next.tenant) or @paused_until.has(next.tenant) { continue }
    @busy.add(next.tenant)
    jobs.push(next)
  }

  jobs
}

fn Rota.end_job(edit self, tenant: Str, pause_until: MonotonicTime?) {
  @busy.swap_remove(tenant)
  if pause_until is some(until) { @paused_until[tenant] = until }
  @job_ended.wake_all()
}

fn Rota.latest_circuit(self, tenant: Str) -> Text { @latest.get(tenant) else "" }

fn Rota.due_retry(self, tenant: Str, now: MonotonicTime) -> Text? {
  (try @retries.get(tenant)).due(now)
}

// Returns the first of the circuits whose last job didn't fail.
fn Rota.first_sound(self, tenant: Str, circuits: [Text]) -> Text? {
  failed = @retries.get(tenant) else return circuits.first()
  circuits.first_where(circuit => not failed.has(circuit))
}

fn Rota.record(edit self, tenant: Str, circuit: Str, has_failed: Bool, now: MonotonicTime) {
  edit failed = @retries.get_or_insert(tenant, Retries())
  if not failed.has(circuit) { @latest[tenant] = circuit }
  failed.record(circuit, has_failed, now)
}

// Returns a job for each tenant that has stale months. This reads one row a tenant, however many
// marks it has.
fn waiting_jobs(state: State) -> List<Job> {
  var jobs = List<Job>()
  loop {
    last_tenant = jobs.last()?.tenant else ""
    [(tenant, _, _)] = state.stale.all().after(last_tenant).limit(1).keys() else return jobs
    jobs.push(Job { tenant })
  }
}

pub fn add_task(edit router: http.Router<Text>) {
  database.background(edit router, operator => {
    job_ended = tasks.Notify.new()
    with Jobs = work_queue.new(system.no_limit), Turns = Rota { job_ended } {
      _ = tasks.all(
        () => dispatch(job_ended),
        () => tasks.each_index(workers, _ => work_queue.worker(Jobs, job => run(operator, job))),
      )
    }
  })
}

fn dispatch(job_ended: tasks.Notify) {
  while not tasks.is_canceled() {
    backlog = database.watch(state => not state.stale.all().limit(1).keys().is_empty())
    _ = backlog.key.wait_until(forever, () => backlog.is_due())
    waiting = store.read_state(database.state(), state => waiting_jobs(state))
    for job in Turns.begin_jobs(waiting, Clock.monotonic()) {
      runtime.set_tenant(tenant_number(job.tenant))
      work_queue.add(Jobs, job)
    }

    _ = job_ended.wait(scan_interval)
  }
}

// The runtime knows a tenant by a number that isn't 0. Two that share one only share their turns.
fn tenant_number(tenant: Str) -> Int {
  1 + Int(sha256.sha256(tenant).be32(0) else panic("a hash has 32 bytes"))
}

// A month that fails stays stale, and its circuit waits for a retry. The job finds its own circuit,
// so that passing over those that have failed takes only this tenant's turn.
fn run(operator: Operator, job: Job) {
  found = tasks.isolated(() => next_circuit(job.tenant)) catch e {
    if not tasks.is_canceled() {
      Log.line("couldn't read tenant {job.tenant}'s stale months: {e}")
    }

    return Turns.end_job(job.tenant, Clock.monotonic() + pause_after_failure)
  }

  circuit = found else return Turns.end_job(job.tenant, Clock.monotonic() + scan_interval)
  var has_failed = false
  tasks.isolated(() => recompute_one_month(operator, job.tenant, circuit)) catch e {
    if not tasks.is_canceled() { Log.line("couldn't recompute circuit {circuit}: {e}") }
    has_failed = true
  }

  Turns.record(job.tenant, circuit, has_failed, Clock.monotonic())
  Turns.end_job(job.tenant, none)
}

// Returns none if all of the tenant's stale circuits have failed, and it's too soon for a retry.
fn next_circuit(tenant: Str) -> Text? {
  Turns.due_retry(tenant, Clock.monotonic())
    else sound_circuit_after(tenant, Turns.latest_circuit(tenant))
    else sound_circuit_after(tenant, "")
}

// Returns the tenant's next circuit after `start` that has a stale month, and hasn't failed.
fn sound_circuit_after(tenant: Str, start: Str) -> Text? {
  var last: Text = start
  loop {
    marked = store.read_state(database.state(), state => {
      marks = state.stale.all().under(tenant).after((tenant, last))
      marks.limit(marks_per_read).keys().map(key => key.1)
    })

    if Turns.first_sound(tenant, marked) is some(circuit) { return circuit }
    last = try marked.last()
  }
}

fn recompute_one_month(operator: Operator, tenant: Str, circuit: Str) {
  now = Clock.now()
  computed = store.read_state(database.state(), state => {
    recompute.compute(state, access.for_job(state, operator, circuit), now)
  }) else return

  database.change(rules.no_caller(), (state, tx) => {
    tx.act_for(operator, tenant)
    permit = access.to_manage(state, tx, circuit)
    recompute.save(edit state, edit tx, permit, computed)
  })
}
