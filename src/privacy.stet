// Proves that asking for a Permit tells an outsider nothing about a circuit, not even whether it
// exists. Nothing calls this code. privacy.tests tries the routes themselves.
import error
import server/api_keys
import server/http { SignedIn }
import server/private_rows { Private }
import server/saved_state { Tx }
import ./access { Permit }
import ./state { Circuit, inside, State }

// Each function in access.stet that a route can call.
pub type Question = view | viewers | manage | upload

type Answer = permit(Permit) | viewers(List<Text>) | refused(error.Error)

fn answer(state: State, tx: Tx, caller: SignedIn<Text>, question: Question, id: Str) -> Answer {
  {
    match question {
      :view => Answer.permit(access.to_view(state, caller, id))
      :viewers => Answer.viewers(access.viewers(state, caller, id))
      :manage => Answer.permit(access.to_manage(state, tx, id))
      :upload => Answer.permit(access.to_upload(state, tx, caller, id))
    }
  } catch refusal {
    :refused(refusal)
  }
}

// Whether the caller isn't the circuit's tenant, one of its collectors or one of its viewers.
spec fn is_hidden(row: Private<Circuit>?, caller: Str, team: Text?) -> Bool {
  circuit = inside(row) else return true
  row?.owner != caller and row?.owner != team and not circuit.viewers.has(caller)
}

// Adding, changing or removing a hidden circuit makes no difference to any answer.
pub fn hidden_circuit_changes_no_answer(
  edit state: State,
  tx: Tx,
  caller: SignedIn<Text>,
  question: Question,
  asked_id: Str,
  id: Str,
  take other: Private<Circuit>?,
) -> ProofOnly<Bool> fails nothing {
  claim result

  team = api_keys.team_of(tx.members, caller)
  spec both_hidden = tx.user_id == caller.id
    and is_hidden(state.circuits.row(id), caller.id, team)
    and is_hidden(other, caller.id, team)

  before = answer(state, tx, caller, question, asked_id)
  if other is some(row) { state.circuits.put(id, row) } else { state.circuits.remove(id) }
  after = answer(state, tx, caller, question, asked_id)
  proof_only(not both_hidden or identical(before, after))
}
