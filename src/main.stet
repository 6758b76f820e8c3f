// Books a griot family for ceremonies. One server serves one family.
import cores
import settings
import system
import server/auth
import server/config
import server/http
import server/members
import server/saved_state
import ./refusals
import ./retries
import ./routes/absences
import ./routes/accounts
import ./routes/decisions
import ./routes/invitations
import ./routes/places
import ./routes/registers
import ./state { database, elder_role }
import ./diary
import ./approvals

// Only `POST /decisions` counts as the elder's decision.
claim never uses diary.decide except [decisions.decide]
claim never uses approvals.Approvals.add except [diary.decide]

// Only `PUT /performers/:id` counts as the elder's recognition.
claim never uses diary.record_performer except [registers.put_performer]
claim never uses approvals.Approvals.recognize except [diary.record_performer]

// Only `POST /engagements/:id/move` counts as the elder's move.
claim never uses diary.move except [invitations.move]
claim never uses approvals.Approvals.add_move except [diary.move]

fn add_routes(edit router: http.Router<Text>) {
  accounts.add_routes(edit router)

  // A full diary takes longer to plan than the default allows, and a decision may name all of it.
  router.with(http.Options { cpu: 2s, max_body: 2_000_000 }, group => {
    registers.add_routes(edit group)
    places.add_routes(edit group)
    absences.add_routes(edit group)
    invitations.add_routes(edit group)
    decisions.add_routes(edit group)
  })

  router.health("/healthz", () => true)
  router.background(() => retries.run())
}

fn sign_in(request: http.SignInRequest) -> auth.SignIn<Text> {
  members.identify_caller(request, database.members())
}

fn main() {
  system.private_file_modes()  // so that this machine's other users can't read what it saves
  host = settings.host("HOST") else "127.0.0.1"
  port = settings.port("PORT") else 8080
  http_config = http.Config { max_body: 65_536, logged_params: ["id"], staff_role: elder_role }

  // Check the settings first, since opening the data may upgrade it, and that can't be undone.
  http_config.validate(host)
  with saved_state.Store = database.open() {
    members.add_admin_from_env("ELDER_NAME", "ELDER_PASSWORD", database, role: elder_role)
    cores.each(config.core_count(port), _ => {
      http.serve(
        host,
        port,
        http_config,
        sign_in,
        refusals.error_response,
        add_routes,
        store: database.upkeep(),
      )
    })
  }
}
