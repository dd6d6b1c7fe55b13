// Who may do what. Other modules look inside rows only with a Permit, and don't test the caller
// themselves. A circuit that the caller may not see gets 404, as if it didn't exist.
import error
import settings
import server/api_keys
import server/http
import server/members { Members }
import server/private_rows { Private, Reader }
import server/saved_state { Operator, Tx }
import ./state { Circuit, inside, State }

// The names of the accounts that may add circuits, or none if any account may.
pub data Tenants { names: List<Text>? }

// Names are looked up as they are at login, which finds an old account that's named by an address.
pub fn may_add_circuits(everyone: Members, user_id: Str) -> Bool {
  names = settings.Given<Tenants>.get().names else return true
  names.any(name => everyone.any_by_name(name)?.id == user_id)
}

pub fn check_may_add_circuits(tx: Tx) {
  if not may_add_circuits(tx.members, tx.user_id) {
    fail error.forbidden("Only this server's tenants may add circuits.", code: "not_a_tenant")
  }
}

pub fn name_of(everyone: Members, id: Str) -> Text {
  member = everyone.get(id) else panic("an account is never removed")
  member.name
}

// The right to work with one circuit, whose `id` begins the keys of its rows.
pub check Permit { pub readonly id: Text, pub readonly circuit: Circuit, reader: Reader }

pub fn Permit.tenant(self) -> Str { @reader.owner }

pub fn Permit.open<T>(self, stored: Private<T>) -> read T {
  stored.read(@reader) else panic("a circuit's rows belong to its tenant")
}

pub fn Permit.seal<T>(self, take row: T) -> Private<T> { Private(@reader.owner, row) }

// Whether the permit is for the circuit `id` as it's stored, and for its tenant.
spec fn Permit.is_for(self, state: State, id: Str) -> Bool {
  @id == id
    and state.circuits.row(id)?.owner == @reader.owner
    and inside(state.circuits.row(id)) == @circuit
}

fn as_tenant(state: State, tenant: Str, id: Str) -> Permit? {
  claim (result is not none) == (state.circuits.row(id)?.owner == tenant)
  claim if result is some(permit) { permit.is_for(state, id) }

  reader = private_rows.read_as(tenant)
  stored = try state.circuits.get(id)
  circuit = try stored.read(reader)
  Permit { id, circuit, reader }
}

pub fn to_manage(state: State, tx: Tx, id: Str) -> Permit {
  claim succeeds == (state.circuits.row(id)?.owner == tx.user_id)
  claim if succeeds { result.is_for(state, id) }

  error.found(as_tenant(state, tx.user_id, id))
}

// A tenant's collectors may upload, as well as the tenant.
pub fn to_upload(state: State, tx: Tx, caller: http.SignedIn<Text>, id: Str) -> Permit {
  claim succeeds
    == (state.circuits.row(id)?.owner == (api_keys.team_of(tx.members, caller) else tx.user_id))
  claim if succeeds { result.is_for(state, id) }

  tenant = api_keys.team_of(tx.members, caller) else tx.user_id
  error.found(as_tenant(state, tenant, id))
}

// A circuit's viewers may see it, as well as its tenant.
pub fn to_view(state: State, caller: http.SignedIn<Text>, id: Str) -> Permit {
  claim succeeds
    == (state.circuits.row(id)?.owner == caller.id
      or (inside(state.circuits.row(id)) is some(circuit) and circuit.viewers.has(caller.id)))
  claim if succeeds { result.is_for(state, id) }

  stored = error.found(state.circuits.get(id))
  permit = as_tenant(state, stored.owner, id) else panic("that's its tenant")
  if stored.owner != caller.id and not permit.circuit.viewers.has(caller.id) {
    fail error.not_found()
  }

  permit
}

// Only a circuit's tenant may list its viewers.
pub fn viewers(state: State, caller: http.SignedIn<Text>, id: Str) -> List<Text> {
  claim succeeds == (state.circuits.row(id)?.owner == caller.id)

  error.found(as_tenant(state, caller.id, id)).circuit.viewers
}

// Only background work has an Operator, so no route can call this.
pub fn for_job(state: State, _operator: Operator, id: Str) -> Permit {
  claim result.is_for(state, id)

  stored = state.circuits.get(id) else panic("a circuit is never removed")
  as_tenant(state, stored.owner, id) else panic("that's its tenant")
}
