// Recomputes stale months in the background. A job is one month of one circuit, and rota.stet says
// whose turn it is.
//
// The queue is only in memory. What's left to do is the store's stale marks, which outlast a crash.
import runtime
import sha256
import system
import tasks
import server/http
import server/rules
import server/saved_state { Operator }
import server/store
import server/work_queue
import ./access
import ./recompute
import ./rota { Ending, Job, Rota, scan_interval, Turns }
import ./state { database, State }

const workers = 4

locked port Jobs = work_queue.Queue<Job, ()>

// Returns a job for each tenant that has stale months. This reads one row a tenant, however many
// marks it has.
fn waiting_jobs(state: State) -> List<Job> {
  var jobs = List<Job>()
  loop {
    last_tenant = jobs.last()?.tenant else ""
    [(tenant, _, _)] = state.stale.all().after(last_tenant).limit(1).keys() else return jobs
    jobs.push(Job { tenant })
  }
}

pub fn add_task(edit router: http.Router<Text>) {
  database.background(edit router, operator => {
    job_ended = tasks.Notify.new()
    with Jobs = work_queue.new(system.no_limit), Turns = Rota(job_ended) {
      _ = tasks.all(
        () => dispatch(job_ended),
        () => tasks.each_index(workers, _ => work_queue.worker(Jobs, job => run(operator, job))),
      )
    }
  })
}

fn dispatch(job_ended: tasks.Notify) {
  while not tasks.is_canceled() {
    backlog = database.watch(state => not state.stale.all().limit(1).keys().is_empty())
    _ = backlog.key.wait_until(forever, () => backlog.is_due())
    waiting = store.read_state(database.state(), state => waiting_jobs(state))
    for job in Turns.begin_jobs(waiting, Clock.monotonic()) {
      runtime.set_tenant(tenant_number(job.tenant))
      work_queue.add(Jobs, job)
    }

    _ = job_ended.wait(scan_interval)
  }
}

// The runtime knows a tenant by a number that isn't 0. Two that share one only share their turns.
fn tenant_number(tenant: Str) -> Int {
  1 + Int(sha256.sha256(tenant).be32(0) else panic("a hash has 32 bytes"))
}

fn run(operator: Operator, job: Job) {
  ending = attempt(operator, job.tenant)
  Turns.end_job(job.tenant, ending, Clock.monotonic())
}

// The job finds its own circuit, so that passing over those that have failed takes only this
// tenant's turn. A month that fails stays stale.
fn attempt(operator: Operator, tenant: Str) -> Ending {
  found = tasks.isolated(() => rota.next_circuit(tenant)) catch e {
    if not tasks.is_canceled() {
      Log.line("couldn't read tenant {tenant}'s stale months: {e}")
    }

    return :unreadable
  }

  circuit = found else return :nothing_due
  tasks.isolated(() => recompute_one_month(operator, tenant, circuit)) catch e {
    if not tasks.is_canceled() { Log.line("couldn't recompute circuit {circuit}: {e}") }
    return :failed(circuit)
  }

  :recomputed(circuit)
}

fn recompute_one_month(operator: Operator, tenant: Str, circuit: Str) {
  now = Clock.now()
  computed = store.read_state(database.state(), state => {
    recompute.compute(state, access.for_job(state, operator, circuit), now)
  }) else return

  database.change(rules.no_caller(), (state, tx) => {
    tx.act_for(operator, tenant)
    permit = access.to_manage(state, tx, circuit)
    recompute.save(edit state, edit tx, permit, computed)
  })
}
