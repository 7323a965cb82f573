// How Many Rare Birds: an API that finds the fewest birds that explain a season's sightings. Any
// number of copies can share the database. NOTES.md lists the rules that must always hold, and
// README.md says what checks each of them.

import cores
import keys
import settings
import system
import server/config
import server/db { Db, Tx }
import server/http
import server/owned
import server/tables
import ./access { Role }
import ./accounts
import ./counts
import ./database
import ./features
import ./groups
import ./reports
import ./reviews
import ./rulings
import ./seasons

// Only these write to the database, so a new write has to be listed here.
claim never uses Db.write except [
  accounts.add_account,
  accounts.replace_token,
  seasons.open_season,
  seasons.set_flight,
  features.define_feature,
  reports.submit,
  reports.withdraw,
  reviews.review,
  rulings.add_ruling,
  rulings.remove_ruling,
]

// There are two ways to a sighting. One gives the caller's own, and the other takes a reviewer.
claim never uses tables.OfMember.writable except [access.own_sightings]
claim never uses tables.OfMember.readable
claim never uses tables.OfMember.as_parents
claim never uses owned.Whole.for_staff except [access.all_sightings]
claim never uses owned.Whole.find_by_token except [access.sign_in]
claim never uses owned.Whole.due_when
claim never uses owned.Whole.shared except [access.accounts_for_recorder]

// Of these, only the ones that take a reviewer or the recorder can change a row.
claim never uses tables.Shared.rows except [
  access.seasons,
  access.seasons_for_locking,
  access.seasons_for_reviewer,
  access.seasons_for_recorder,
  access.features,
  access.features_to_define,
  access.rulings,
  access.rulings_to_add,
  access.rulings_to_remove,
]

claim never uses access.seasons_for_locking except [seasons.lock]

// A request locks a season before it adds or reviews a sighting there, defines a feature or adds
// a ruling.
claim before access.sightings_to_submit(_, season_id) inside http.run_route {
  seasons.lock(_, season_id) returned _
}

claim before access.sightings_to_review(_, season_id) inside http.run_route {
  seasons.lock(_, season_id) returned _
}

claim before access.features_to_define(_, season_id) inside http.run_route {
  seasons.lock(_, season_id) returned _
}

claim before access.rulings_to_add(_, season_id) inside http.run_route {
  seasons.lock(_, season_id) returned _
}

// A ruling is only added once it's been checked for clashes.
claim before access.rulings_to_add inside http.run_route { groups.check_ruling returned _ }

fn add_routes(edit router: http.Router<Text>) {
  // A route that writes is for reviewers and up, apart from a birdwatcher's two, and the
  // recorder's, whose handlers test the role by taking a `Recorder`.
  claim before http.Router.adds(_, route, _) {
    not route.writes
      or route.entry is :staff
      or route.text is "POST /seasons/:season_id/sightings" | "DELETE /sightings/:id"
      or route.text is "POST /seasons" | "POST /accounts" | "POST /accounts/:id/token"
  }

  accounts.add_routes(edit router)
  seasons.add_routes(edit router)
  features.add_routes(edit router)
  reports.add_routes(edit router)
  reviews.add_routes(edit router)
  rulings.add_routes(edit router)
  counts.add_routes(edit router)
  router.health("/healthz", () => true)
}

// HOSTS lists the names that the server answers to, and DATABASE_URL names the database.
fn main() {
  system.private_file_modes()  // so that this machine's other users can't read what it saves
  host = settings.host("HOST") else "127.0.0.1"
  port = settings.port("PORT") else 8080
  admin_token = Keys.get("ADMIN_TOKEN") else fail config.invalid("ADMIN_TOKEN", "it isn't set")
  if not keys.has_min_size(admin_token, 16) {
    fail config.invalid("ADMIN_TOKEN", "it's under 16 bytes, so it could be guessed")
  }

  http_config = http.Config { max_body: 65_536, staff_role: Int(Role.reviewer) }

  // Check the settings first, since a migration can't be undone.
  http_config.validate(host)

  // A change that checks something about a season and then writes has to lock it first, with
  // `seasons.lock`. Serializable transactions kept conflicting over the quotas' counts.
  var opened = db.open_from_settings(db.all_read_committed())
  opened.migrate<database.Migrations>()

  // Up to four cores serve requests. They share what's created above, and the database's
  // connections. Each has its own copy of anything that's created inside this call
  // (`stet doc SERVICE.cores`).
  cores.each(config.core_count(port), _ => {
    with Db = opened {
      http.serve(
        host,
        port,
        http_config,
        request => access.sign_in(request, admin_token),
        http.json_errors,
        add_routes,
      )
    }
  })
}
