// The routes for the maintenance windows that a tenant declares.
import error
import json { Json }
import time { Timestamp }
import server/http { Created, Reply, Request, Response, SignedIn }
import server/verbs { Verbs }
import ../access
import ../paging { Paging }
import ../staleness
import ../state { database, Note, Window }

pub fn add_routes(edit router: http.Router<Text>) {
  router.read("GET /circuits/:id/maintenance", list)
  router.write("POST /circuits/:id/maintenance", declare)
  router.write("DELETE /circuits/:id/maintenance/:window_id", remove)
}

data WindowView is Json {
  id: Text,
  start: Timestamp,
  end: Timestamp,
  note: Text,
  declared_at: Timestamp,
}

fn view(id: Str, window: Window) -> WindowView {
  WindowView {
    id,
    start: Timestamp.of(window.start),
    end: Timestamp.of(window.end),
    note: window.note,
    declared_at: Timestamp.of(window.declared_at),
  }
}

data WindowList { windows: List<WindowView>, next: Text? }
WindowList is Json { writes_null = true }

fn list(caller: SignedIn<Text>, request: Request, id: Str, wanted: Paging) -> WindowList {
  database.read(request, state => {
    permit = access.to_view(state, caller, id)
    rows = state.windows.all().under(permit.id)
    page = rows.page(wanted.cursor, wanted.limit, ((_, window_id), stored) => {
      view(window_id, permit.open(stored))
    })

    WindowList { windows: page.items, next: page.next }
  })
}

data NewWindow is Json { start: Moment, end: Moment, note: Note = "" }

fn declare(caller: SignedIn<Text>, request: Request, id: Str, new: NewWindow) -> Response {
  database.write(request, caller, (state, tx) => {
    permit = access.to_manage(state, tx, id)
    error.check(new.start < new.end, "A window has to end after it starts.", code: "bad_window")
    window = Window { start: new.start, end: new.end, note: new.note, declared_at: tx.now }
    window_id = tx.new_id()
    state.windows.insert((permit.id, window_id), permit.seal(window))
    staleness.mark_window(edit state, edit tx, permit, window)
    Created(view(window_id, window)).respond()
  })
}

fn remove(caller: SignedIn<Text>, request: Request, id: Str, window_id: Str) -> Response {
  database.write(request, caller, (state, tx) => {
    permit = access.to_manage(state, tx, id)
    stored = error.found(state.windows.get((permit.id, window_id)))
    state.windows.remove((permit.id, window_id))
    staleness.mark_window(edit state, edit tx, permit, permit.open(stored))
    http.empty(204)
  })
}
