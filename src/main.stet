// Demo Byte Budget divides a tiny program's size limit among the people who make it. NOTES.md lists
// the rules that must always hold, and README.md says what checks each of them.

import cores
import settings
import system
import server/api_keys
import server/auth
import server/config
import server/http
import server/members
import server/private_rows
import server/saved_state
import ./access
import ./accounts
import ./breakdown
import ./budget
import ./ceiling
import ./draft
import ./forecast
import ./intake
import ./machines
import ./membership
import ./privacy
import ./queries
import ./receipts
import ./settling
import ./shows
import ./size_limit
import ./transfers
import ./uploads
import ./state { database }

// A route can only look inside a show's rows for a caller whom src/access.stet has let in.
claim never uses private_rows.read_as except [
  access.viewer_for,
  access.uploader_for,
  state.State.rules,
]

// Only one route changes a show's limit. Every other method of a budget or a draft keeps it, and
// so does accepting a build.
claim never uses budget.Budget.change_limit except [size_limit.change]
claim never uses draft.Draft.scale_to except [size_limit.change]
claim never uses budget.Budget.new except [shows.create]
claim never uses budget.Budget.of except [size_limit.change, intake.submit]

// The library holds a show's keys, and these are the routes that are proved to ask who may see
// them.
claim never uses api_keys.create except [machines.create]
claim never uses api_keys.list except [machines.list, state.State.rules]
claim never uses api_keys.revoke except [machines.create, machines.revoke]

// So no write can have the key of an upload that was settled. The routes for uploads and for new
// keys call `receipts.check_unused` themselves.
claim never uses saved_state.Database.write except [
  receipts.write,
  accounts.add_routes,
  machines.create,
  uploads.save,
]

fn add_routes(edit router: http.Router<Text>) {
  accounts.add_routes(edit router)
  shows.add_routes(edit router)
  membership.add_routes(edit router)
  transfers.add_routes(edit router)
  size_limit.add_routes(edit router)
  machines.add_routes(edit router)
  uploads.add_routes(edit router)
  breakdown.add_routes(edit router)
  forecast.add_routes(edit router)
  settling.add_routes(edit router)
  receipts.add_expiry_job(edit router)
  router.health("/healthz", () => true)
}

fn sign_in(request: http.SignInRequest) -> auth.SignIn<Text> {
  members.identify_caller(request, database.members())
}

fn main() {
  system.private_file_modes()  // so that this machine's other users can't read what it saves
  host = settings.host("HOST") else "127.0.0.1"
  port = settings.port("PORT") else 8080
  http_config = http.Config { max_body: 65_536, logged_params: ["show"] }

  // Check the settings first, since opening the data may upgrade it, and that can't be undone.
  http_config.validate(host)
  with saved_state.Store = database.open() {
    cores.each(config.core_count(port), _ => {
      http.serve(
        host,
        port,
        http_config,
        sign_in,
        http.coded_errors,
        add_routes,
        store: database.upkeep(),
        order: queries.NamesFirst {},
      )
    })
  }
}
