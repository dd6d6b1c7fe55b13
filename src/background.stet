// Recomputes stale months in the background, and gives tenants turns.
//
// A job is one month of one circuit, and a tenant has one job at a time. So however large its
// backlog is, it takes one place in the queue or one worker, and its months are saved in order.
// The queue is only in memory. What's left to do is the store's stale marks, which outlast a crash.
import runtime
import sha256
import system
import tasks
import server/http
import server/rules
import server/saved_state { Operator }
import server/store
import server/work_queue
import ./access
import ./recompute
import ./state { database, State }

const workers = 4

// While there's a backlog, this is the longest that a newcomer goes unnoticed.
const scan_interval = 50ms

const pause_after_failure = 5s

data Job { tenant: Text, circuit: Text }

locked port Jobs = work_queue.Queue<Job, ()>

// Whose turn it is.
type Rota {
  busy: Set<Text> = Set(),
  paused_until: Map<Text, MonotonicTime> = Map(),
  job_ended: tasks.Notify,
}

shared port Turns = Rota { begin_jobs, end_job }

// Returns those of the waiting jobs whose tenants are free to start another.
fn Rota.begin_jobs(edit self, waiting: [Job], now: MonotonicTime) -> List<Job> {
  // No tenant gets a second job until `end_job` is called for its first.
  claim every job in result { not (old @busy).has(job.tenant) }
  claim every i in 0..result.size {
    every j in 0..i { result[i].tenant != result[j].tenant }
  }

  claim every tenant: Text {
    @busy.has(tenant) == ((old @busy).has(tenant) or result.any(job => job.tenant == tenant))
  }

  @paused_until.retain((_, until) => now < until)
  var jobs = List<Job>()
  for next in waiting {
    invariant every other: Text {
      @busy.has(other) == ((old @busy).has(other) or jobs.any(job => job.tenant == other))
    }

    if @busy.has(next.tenant) or @paused_until.has(next.tenant) { continue }
    @busy.add(next.tenant)
    jobs.push(next)
  }

  jobs
}

fn Rota.end_job(edit self, tenant: Str, pause_until: MonotonicTime?) {
  @busy.swap_remove(tenant)
  if pause_until is some(until) { @paused_until[tenant] = until }
  @job_ended.wake_all()
}

// Returns a job for each tenant that has stale months. It's for the next such circuit after the
// tenant's `latest`, or else its first. This reads two rows a tenant, however many marks it has.
fn waiting_jobs(state: State, latest: Map<Text, Text>) -> List<Job> {
  var jobs = List<Job>()
  loop {
    last_tenant = jobs.last()?.tenant else ""
    [(tenant, first, _)] = state.stale.all().after(last_tenant).limit(1).keys() else return jobs
    last_circuit = latest.get(tenant) else ""
    later = state.stale.all().under(tenant).after((tenant, last_circuit)).limit(1).keys()
    jobs.push(Job { tenant, circuit: later.first()?.1 else first })
  }
}

pub fn add_task(edit router: http.Router<Text>) {
  database.background(edit router, operator => {
    job_ended = tasks.Notify.new()
    with Jobs = work_queue.new(system.no_limit), Turns = Rota { job_ended } {
      _ = tasks.all(
        () => dispatch(job_ended),
        () => tasks.each_index(workers, _ => work_queue.worker(Jobs, job => run(operator, job))),
      )
    }
  })
}

fn dispatch(job_ended: tasks.Notify) {
  var latest = Map<Text, Text>()  // each tenant's last circuit, so that its circuits take turns too
  while not tasks.is_canceled() {
    backlog = database.watch(state => not state.stale.all().limit(1).keys().is_empty())
    _ = backlog.key.wait_until(forever, () => backlog.is_due())
    waiting = store.read_state(database.state(), state => waiting_jobs(state, latest))
    for job in Turns.begin_jobs(waiting, Clock.monotonic()) {
      latest[job.tenant] = job.circuit
      runtime.set_tenant(tenant_number(job.tenant))
      work_queue.add(Jobs, job)
    }

    _ = job_ended.wait(scan_interval)
  }
}

// The runtime knows a tenant by a number that isn't 0. Two that share one only share their turns.
fn tenant_number(tenant: Str) -> Int {
  1 + Int(sha256.sha256(tenant).be32(0) else panic("a hash has 32 bytes"))
}

// A job that fails leaves its month stale, so it's tried again after a pause.
fn run(operator: Operator, job: Job) {
  tasks.isolated(() => recompute_one_month(operator, job)) catch e {
    if not tasks.is_canceled() { Log.line("couldn't recompute circuit {job.circuit}: {e}") }
    return Turns.end_job(job.tenant, Clock.monotonic() + pause_after_failure)
  }

  Turns.end_job(job.tenant, none)
}

fn recompute_one_month(operator: Operator, job: Job) {
  now = Clock.now()
  computed = store.read_state(database.state(), state => {
    recompute.compute(state, access.for_job(state, operator, job.circuit), now)
  }) else return

  database.change(rules.no_caller(), (state, tx) => {
    tx.act_for(operator, job.tenant)
    permit = access.to_manage(state, tx, job.circuit)
    recompute.save(edit state, edit tx, permit, computed)
  })
}
