// The server's routes.
import server/backend
import server/http
import server/verbs { Verbs }
import ./account
import ./account_mail
import ./acknowledging
import ./hall
import ./handing_on
import ./home
import ./instructions
import ./journal
import ./letting_go
import ./people
import ./questions
import ./reset
import ./state { database }
import ./stretches
import ./tables
import ./ticking
import ./worksheet

// To keep one user from filling the server, add `calls_per_tenant` (`stet doc OVERLOAD`).
pub fn config() -> http.Config {
  http.Config {
    logged_params: ["id"],  // The log shows each mutation's id, so it mustn't be a secret.

    // A mutation goes through its arguments while every other save waits.
    max_body: 64 << 10,
  }
}

// A file's add_routes serves its queries and mutations.
pub fn add(edit router: backend.Router) {
  account.add_routes(edit router)
  acknowledging.add_routes(edit router)
  hall.add_routes(edit router)
  handing_on.add_routes(edit router)
  home.add_routes(edit router)
  instructions.add_routes(edit router)
  journal.add_routes(edit router)
  letting_go.add_routes(edit router)
  people.add_routes(edit router)
  questions.add_routes(edit router)
  reset.add_routes(edit router)
  tables.add_routes(edit router)
  ticking.add_routes(edit router)
  worksheet.add_routes(edit router)

  // A stretch names each bundle's instructions, which is 90 KB for 1,000 bundles that missed 30.
  router.with(http.Options { max_body: 2 << 20 }, group => stretches.add_routes(edit group))

  router.read("GET /record.csv", journal.download)
  backend.add_sign_out(edit router, database)
  router.background(() => account_mail.send_codes(database))
  router.background(() => account_mail.send_links(database))
}

// Says who sent each request.
pub fn identify(request: backend.Credentials) -> backend.Identity {
  backend.identify(request, database.members())
}
