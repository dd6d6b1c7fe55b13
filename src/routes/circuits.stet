// The routes for circuits.
import json { Json }
import server/http { Created, Reply, Request, Response, SignedIn }
import server/members { Members }
import server/private_rows { Private }
import server/verbs { Verbs }
import ../access
import ../calendar { IntervalSeconds }
import ../paging { Paging }
import ../rule { Rule }
import ../staleness
import ../state { Circuit, database, Name }

pub fn add_routes(edit router: http.Router<Text>) {
  router.read("GET /circuits", list)
  router.read("GET /circuits/:id", show)
  router.write("POST /circuits", create)
  router.write("PUT /circuits/:id/rule", reprocess)
}

// Anyone can share a circuit of any name, so `tenant` says whose it is.
data CircuitView is Json { id: Text, tenant: Text, name: Text, interval_seconds: Int, rule: Rule }

fn view(permit: access.Permit, everyone: Members) -> CircuitView {
  CircuitView {
    id: permit.id,
    tenant: access.name_of(everyone, permit.tenant()),
    name: permit.circuit.name,
    interval_seconds: permit.circuit.interval_seconds,
    rule: permit.circuit.rule,
  }
}

data CircuitList { circuits: List<CircuitView>, next: Text? }
CircuitList is Json { writes_null = true }

// The caller's own circuits, and those that are shared with them.
fn list(caller: SignedIn<Text>, wanted: Paging) -> CircuitList {
  // The members are read last, so that they include each circuit's tenant.
  (state, everyone) = (database.state(), database.members())
  rows = state.circuits.all_with_key(it => it.visible_to, caller.id)
  page = rows.page(wanted.cursor, wanted.limit, (id, _) => {
    view(access.to_view(state, caller, id), everyone)
  })

  CircuitList { circuits: page.items, next: page.next }
}

fn show(caller: SignedIn<Text>, id: Str) -> CircuitView {
  view(access.to_view(database.state(), caller, id), database.members())
}

data NewCircuit is Json { name: Name, interval_seconds: IntervalSeconds, rule: Rule }

fn create(caller: SignedIn<Text>, request: Request, body: http.Later<NewCircuit>) -> Response {
  database.write(request, caller, (state, tx) => {
    access.check_may_add_circuits(tx)
    new = body.read()
    id = tx.new_id()
    circuit = Circuit { name: new.name, interval_seconds: new.interval_seconds, rule: new.rule }
    state.circuits.insert(id, Private(tx.user_id, circuit))
    Created(view(access.to_manage(state, tx, id), tx.members)).respond()
  })
}

// Sets the circuit's rule, and recomputes all of its months by it.
fn reprocess(caller: SignedIn<Text>, request: Request, id: Str, rule: Rule) -> Response {
  database.write(request, caller, (state, tx) => {
    permit = access.to_manage(state, tx, id)
    state.circuits.put(permit.id, permit.seal(Circuit { ..permit.circuit, rule }))
    staleness.mark_all_months(edit state, edit tx, permit)
    http.json_of(200, view(access.to_manage(state, tx, id), tx.members))
  })
}
