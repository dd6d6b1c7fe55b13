// A service that turns frame-loss samples into monthly availability reports for Ethernet circuits.
//
// What must never happen, and what stops it:
// - Someone changes another tenant's rows. `State.rules` refuses that, whichever route tries.
// - A stranger adds a circuit when the operator has named the tenants. `State.rules` refuses that,
//   and it's proved that no route tries.
// - An old password or session outlasts a new password. server/members ends them in one change.
// - Someone reads another tenant's rows. The first claim below and those in access.stet refuse
//   that.
// - An outsider learns of a circuit from a refusal. privacy.stet proves that they're all alike.
// - A stored sample is changed, lost, or misplaced by a new interval length. `State.rules` refuses
//   that, and it's proved that no route tries.
// - A sample is taken away without a withdrawal by its tenant that covers it, or that withdrawal is
//   lost. `State.rules` refuses that, and it's proved that no route tries.
// - Part of an interval is taken for the whole. Every route has to prove that a new sample's
//   interval has ended, give or take a probe's clock (`State.rules`).
// - An interval gets the wrong label or reason. recompute.stet is proved against report_laws.stet,
//   and labels.stet against laws.stet.
// - A report misses a change. Every route has to prove that it marks the months that it affects
//   (`State.rules`), and history.tests compares the reports with a plain model.
// - Out-of-date labels pass for current ones. out_of_date.tests tries every route for that.
// - An export leaves out a month. No route may forget one (`State.rules`), and `reports.by_month`
//   is proved to find them all.
// - A statement is changed or lost. `State.rules` refuses that, and no route may try it.
// - A statement misses something that was acknowledged, or is of a month that hasn't ended. Every
//   route has to prove that it only copies a current report (statement_laws.stet).
// - A late sample is shown beside a statement's labels, or a report's. labelings.stet leaves out
//   what were gaps, and history.tests reads them while the jobs are behind.
// - A withdrawal changes a statement's frames. Every route has to prove that the archive keeps them
//   (withdrawal_laws.stet), and history.tests reads them back.
// - A month is refused a statement for its size. The second claim below keeps its samples from
//   being read in that change.
// - A month gets the wrong verdict or credit. promise.stet is proved against the exact ratios.
// - A statement is said to stand when it doesn't. history.tests compares that with contract.tests.
// - One tenant's backlog holds up another's report. rota.stet gives each one job at a time.
// - A month that keeps failing holds up another circuit. Only its own waits, in rota.stet.
// - One tenant's history fills the memory. It's kept on disk, and state.tests lists every table.

import cores
import net
import settings
import system
import server/auth
import server/config
import server/http
import server/members
import server/private_rows
import server/saved_state
import server/saved_state_disk
import server/store
import ./access
import ./background
import ./privacy
import ./samples
import ./state { database }
import ./routes/accounts
import ./routes/circuits
import ./routes/downloads
import ./routes/intervals
import ./routes/keys
import ./routes/maintenance
import ./routes/reports
import ./routes/sharing
import ./routes/statements
import ./routes/terms
import ./routes/uploads
import ./routes/versions
import ./routes/withdrawals

// It takes a Permit to read a row. This trusts sign-in, and doesn't hide keys or counts.
claim never uses private_rows.read_as except [
  access.to_manage,
  access.to_upload,
  access.to_view,
  access.viewers,
  access.for_job,
  state.State.rules,
]

// A change gets about a second, and other tenants' changes wait for it. That's too little for a
// month's samples, so stretches of them are only read outside one.
claim before samples.map(_, _, _, _) inside store.read_state, saved_state.Database.read { true }

pub fn add_routes(edit router: http.Router<Text>) {
  add_short_routes(edit router)
  versions.add_routes(edit router)
}

// A path here has at most two parameters, so that privacy.tests can try every combination of
// values.
pub fn add_short_routes(edit router: http.Router<Text>) {
  accounts.add_routes(edit router)
  circuits.add_routes(edit router)
  sharing.add_routes(edit router)
  keys.add_routes(edit router)
  uploads.add_routes(edit router)
  withdrawals.add_routes(edit router)
  maintenance.add_routes(edit router)
  terms.add_routes(edit router)
  reports.add_routes(edit router)
  statements.add_routes(edit router)
  intervals.add_routes(edit router)
  downloads.add_routes(edit router)
  background.add_task(edit router)
  router.health("/healthz", () => true)
}

fn sign_in(request: http.SignInRequest) -> auth.SignIn<Text> {
  members.identify_caller(request, database.members())
}

// `settings` takes an empty variable for one that isn't set, which would let anyone in.
fn read_tenants() -> access.Tenants {
  if Env.get("TENANTS") is none { return access.Tenants { names: none } }
  access.Tenants { names: settings.list("TENANTS") else [] }
}

pub data Setup { host: net.Host, port: net.Port, quota: uploads.Quota, tenants: access.Tenants }

const http_config = http.Config { max_body: 65_536, calls_per_tenant: 200, logged_params: ["id"] }

pub fn read_setup() -> Setup {
  setup = Setup {
    host: settings.host("HOST") else "127.0.0.1",
    port: settings.port("PORT") else 8080,
    quota: uploads.Quota { samples: settings.int("MAX_SAMPLES", 0) else 10_000_000_000 },
    tenants: read_tenants(),
  }

  http_config.validate(setup.host)
  setup
}

pub fn main() {
  system.private_file_modes()  // so that this machine's other users can't read what it saves

  // Check the settings first, since opening the data may upgrade it, and that can't be undone.
  setup = read_setup()
  with saved_state.Store = saved_state_disk.open(database),
      settings.Given = settings.give(setup.quota),
      settings.Given = settings.give(setup.tenants) {
    serve(setup, add_routes)
  }
}

pub fn serve(setup: Setup, routes: concurrent fn(edit http.Router<Text>)) {
  cores.each(config.core_count(setup.port), _ => {
    http.serve(
      setup.host,
      setup.port,
      http_config,
      sign_in,
      http.coded_errors,
      routes,
      store: database.upkeep(),
    )
  })
}
