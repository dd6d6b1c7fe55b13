// The routes by which a tenant lets a customer's engineers see a circuit.
import error
import json { Json }
import server/http { Request, Response, SignedIn }
import server/verbs { Verbs }
import ../access
import ../state { database, max_viewers }

pub fn add_routes(edit router: http.Router<Text>) {
  router.read("GET /circuits/:id/viewers", list)
  router.write("PUT /circuits/:id/viewers/:name", share)
  router.write("DELETE /circuits/:id/viewers/:name", unshare)
}

data ViewerList is Json { viewers: List<Text> }

fn list(caller: SignedIn<Text>, request: Request, id: Str) -> ViewerList {
  viewers = database.read(request, state => access.viewers(state, caller, id))
  ViewerList { viewers: viewers.map(viewer => access.name_of(database.members(), viewer)) }
}

fn share(caller: SignedIn<Text>, request: Request, id: Str, name: Str) -> Response {
  database.write(request, caller, (state, tx) => {
    permit = access.to_manage(state, tx, id)
    member = error.found(tx.members.by_name(name))
    var circuit = permit.circuit
    if not circuit.viewers.has(member.id) {
      if circuit.viewers.size >= max_viewers {
        fail error.conflict("That circuit has too many viewers.", code: "over_quota")
      }

      circuit.viewers.push(member.id)
      state.circuits.put(permit.id, permit.seal(circuit))
    }

    http.empty(204)
  })
}

fn unshare(caller: SignedIn<Text>, request: Request, id: Str, name: Str) -> Response {
  database.write(request, caller, (state, tx) => {
    tx.allow_when_full()
    permit = access.to_manage(state, tx, id)
    member = error.found(tx.members.by_name(name))
    var circuit = permit.circuit
    circuit.viewers.retain(viewer => viewer != member.id)
    state.circuits.put(permit.id, permit.seal(circuit))
    http.empty(204)
  })
}
