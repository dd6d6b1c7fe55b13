// The routes for a tenant's circuits.
import json { Json }
import server/http { Created, Reply, Request, Response, SignedIn }
import server/private_rows { Private }
import server/verbs { Verbs }
import ./access
import ./calendar { IntervalSeconds }
import ./recompute
import ./rule { Rule }
import ./state { Circuit, database, Name }

pub fn add_routes(edit router: http.Router<Text>) {
  router.write("POST /circuits", create)
  router.write("PUT /circuits/:id/rule", reprocess)
}

data CircuitView is Json { id: Text, name: Text, interval_seconds: Int, rule: Rule }

fn view(id: Str, circuit: Circuit) -> CircuitView {
  CircuitView {
    id,
    name: circuit.name,
    interval_seconds: circuit.interval_seconds,
    rule: circuit.rule,
  }
}

data NewCircuit is Json { name: Name, interval_seconds: IntervalSeconds, rule: Rule }

fn create(caller: SignedIn<Text>, request: Request, new: NewCircuit) -> Response {
  database.write(request, caller, (state, tx) => {
    id = tx.new_id()
    circuit = Circuit { name: new.name, interval_seconds: new.interval_seconds, rule: new.rule }
    state.circuits.insert(id, Private(tx.user_id, circuit))
    Created(view(id, circuit)).respond()
  })
}

// Sets the circuit's rule, and recomputes all of its months by it.
fn reprocess(caller: SignedIn<Text>, request: Request, id: Str, rule: Rule) -> Response {
  database.write(request, caller, (state, tx) => {
    permit = access.to_manage(state, tx, id)
    circuit = Circuit { ..permit.circuit, rule }
    state.circuits.put(permit.id, permit.seal(circuit))
    recompute.mark_all_months(edit state, edit tx, permit)
    http.json_of(200, view(permit.id, circuit))
  })
}
