// A server for tests of rows that today's code never saves. It has the real routes, and some that
// tamper with a month.
import settings
import time { YearMonth }
import server/http { Request, Response, SignedIn }
import server/saved_state
import server/saved_state_disk
import server/verbs { Verbs }
import ./access
import ./figures { Figures }
import ./main
import ./reports
import ./state { database, Labels, Report, Snapshot, Statement }

pub fn serve() -> u8 {
  {
    setup = main.read_setup()
    with saved_state.Store = saved_state_disk.open(database),
        settings.Given = settings.give(setup.quota),
        settings.Given = settings.give(setup.tenants) {
      main.serve(setup, router => {
        main.add_routes(edit router)
        router.write("PUT /circuits/:id/damage/:month", damage)
        router.write("DELETE /circuits/:id/damage/:month", mend)
        router.write("DELETE /circuits/:id/maintenance_gaps/:month", make_old)
      })
    }
  } catch _ {
    return 1
  }

  0
}

// Gives the month a statement without its labels, so that its job panics.
fn damage(caller: SignedIn<Text>, request: Request, id: Str, month: YearMonth) -> Response {
  database.write(request, caller, (state, tx) => {
    tx.skip_proof()
    permit = access.to_manage(state, tx, id)
    report = Report {
      rule: permit.circuit.rule,
      figures: Figures.of_reasons([]),
      was_down: false,
      ends_down: false,
      computed_at: tx.now,
    }

    statement = Statement { issued_at: tx.now, note: "", report, terms: none, assessment: none }
    state.statements.insert((permit.id, month, 1), permit.seal(statement))
    http.empty(204)
  })
}

fn mend(caller: SignedIn<Text>, request: Request, id: Str, month: YearMonth) -> Response {
  database.write(request, caller, (state, tx) => {
    tx.skip_proof()
    permit = access.to_manage(state, tx, id)
    state.snapshots.insert((permit.id, month, 1), permit.seal(Snapshot {
      spans: [],
      maintenance_gaps: [],
    }))

    http.empty(204)
  })
}

// Leaves the month's labels as a release from before statements would have.
fn make_old(caller: SignedIn<Text>, request: Request, id: Str, month: YearMonth) -> Response {
  database.write(request, caller, (state, tx) => {
    tx.skip_proof()
    permit = access.to_manage(state, tx, id)
    labeled = reports.stored_labels(state, permit, month)
    state.labels.put((permit.id, month), permit.seal(Labels { spans: labeled.spans }))
    http.empty(204)
  })
}
