// Says when a tenant's circuits that have failed are tried again.
//
// They share one pause. So however many there are, their retries take no more of the tenant's
// turns, or of the server's memory, than one circuit's would.

pub const pause_after_failure = 5s

// `queue` has the circuits in `failed`, in the order that they'll be tried.
pub type Retries {
  failed: Set<Text> = Set(),
  queue: Deque<Text> = Deque(),
  paused_until: MonotonicTime? = none,
}

pub fn Retries.new() -> Retries { Retries {} }

// Whether the circuit's last job failed.
pub fn Retries.has(self, circuit: Str) -> Bool { @failed.has(circuit) }

pub fn Retries.due(self, now: MonotonicTime) -> Text? {
  if @paused_until is some(until) and now < until { return none }
  @queue.first()
}

// The job has to be for the circuit that was due, or for one that hadn't failed.
pub fn Retries.record(edit self, circuit: Str, has_failed: Bool, now: MonotonicTime) {
  was_retry = @failed.has(circuit)
  if was_retry { @queue.pop_front() }
  if not has_failed {
    @failed.swap_remove(circuit)
    return
  }

  // A first failure may have been bad luck, so it isn't kept behind those that keep failing.
  if was_retry { @queue.push_back(circuit) } else { @queue.push_front(circuit) }
  @failed.add(circuit)
  @paused_until = now + pause_after_failure
}
