// Who is calling, and which rows they may reach. A statement takes each table from one of these
// functions, and the library adds the owner's condition, so a handler can't forget it.

import json { Json }
import keys
import sql { Row }
import server/auth
import server/http { MaybeStaff, SignedIn, Staff }
import server/rate
import server/row_ids { Id }
import server/tables
import server/verbs

// ## Callers

// In order of rank, since the library knows a role by its number. Each may do all that the ones
// before it may.
pub type Role = watcher | reviewer | recorder
pub Role is Json
pub Role is Row

// A handler's first parameter is a SignedIn, or one of these. The library's "staff" begin at
// reviewers.
pub type Reviewer = Staff<Text>
pub type Recorder = verbs.HasRole<Text, 2>

expect Int(Role.recorder) == 2

// Anyone who's signed in, once this request has been charged to their daily allowance. A write
// that's open to birdwatchers needs one. Quotas on rows aren't enough, since even a write that's
// been undone leaves a record for a day, in case it's retried.
pub check Reporter { pub readonly watcher: SignedIn<Text> }

// That's enough to use up the quotas of five seasons.
const daily_writes = rate.Rate { name: "daily_writes", n: 10_000, per: 24h }

pub Reporter is verbs.Caller<Text> {
  checks = []
  never_refuses = true
  fn enter(by: SignedIn<Text>, _request: http.Request) { rate.enforce(daily_writes, by.id) }

  fn admit(take by: SignedIn<Text>, _given: (), edit _tx: verbs.NoDatabase) -> Reporter {
    Reporter { watcher: by }
  }
}

// The first migration adds this account, which is a recorder.
const admin_id: Str = "1"

data TokenOwner is Row { id: Int, role: Role }

// The admin's token is a setting. Every other is stored, as its hash.
pub fn sign_in(request: http.SignInRequest, admin_token: keys.Key) -> auth.SignIn<Text> {
  proof = auth.verify_key("ADMIN_TOKEN", request.bearer(), admin_token) catch e {
    return auth.key_unavailable(e)
  }

  if proof is not none {
    return auth.by_proof_lookup(proof, _ => :found(copy admin_id, Int(Role.recorder)))
  }

  auth.by_hash(request.bearer(), hash => {
    owner = Accounts.whole().find_by_token<TokenOwner>("token_hash", hash) else return :unknown
    :found("{owner.id}", Int(owner.role))
  })
}

// ## Tables

pub type Accounts {}

Accounts is tables.OfMember {
  name = "account"
  member_column = "id"
}

pub fn accounts_for_recorder(_: Recorder) -> sql.Writable<Accounts, sql.Everyone> {
  Accounts.whole().shared()
}

pub type Seasons {}

Seasons is tables.Shared {
  name = "season"
  fixed = ["species", "starts_on", "ends_on"]
}

// This allows an `Id<Seasons>`, which a change needs if its reply has a row's text.
pub Seasons is row_ids.Table {
  Key = Int
  fn column() -> row_ids.Column { Seasons.whole().ids_in("id") }
}

pub fn seasons() -> sql.Rows<Seasons> { Seasons.rows().read_only() }

// Anyone may wait their turn on a season. package.stet lets only seasons.stet call this.
// No update to these rows is allowed.
pub fn seasons_for_locking() -> sql.Writable<Seasons, sql.Everyone> {
  Seasons.rows().restrict_to("true", after_write: "false")
}

pub fn seasons_for_reviewer(_: Reviewer) -> sql.Writable<Seasons, sql.Everyone> { Seasons.rows() }

pub fn seasons_for_recorder(_: Recorder) -> sql.Writable<Seasons, sql.Everyone> { Seasons.rows() }

pub type Features {}
Features is tables.Shared { name = "feature" }

pub fn features() -> sql.Rows<Features> { Features.rows().read_only() }

pub fn features_to_define(_: Reviewer, season_id: Int) -> sql.Writable<Features, sql.Everyone> {
  Features.rows().restrict_to("season_id = {season_id}")
}

pub type Sightings {}

// What was seen is fixed, so a reviewer's decision is always about the report as it stands.
Sightings is tables.OfMember {
  name = "sighting"
  member_column = "watcher_id"
  fixed = ["season_id", "seen_at", "latitude", "longitude", "features", "note"]
}

pub Sightings is row_ids.Table {
  Key = Int
  fn column() -> row_ids.Column { Sightings.whole().ids_in("id") }
}

fn own_sightings(watcher: SignedIn<Text>) -> sql.Writable<Sightings> {
  claim before tables.OfMember.writable(owner, _) {
    any SignedIn<Text>.owner(caller) returned found {
      identical(caller, watcher) and identical(found, owner)
    }
  }

  Sightings.writable(watcher.owner())
}

pub fn sightings_for_watcher(watcher: SignedIn<Text>) -> sql.Rows<Sightings> {
  own_sightings(watcher).read_only()
}

// These can only be added to, and what's added is pending.
pub fn sightings_to_submit(reporter: Reporter, season_id: Int) -> sql.Writable<Sightings> {
  own_sightings(reporter.watcher)
    .restrict_to("false", after_write: "season_id = {season_id} and status = 'pending'")
}

// These can only be deleted.
pub fn sightings_to_withdraw(reporter: Reporter) -> sql.Writable<Sightings> {
  own_sightings(reporter.watcher).restrict_to("status = 'pending'", after_write: "false")
}

fn all_sightings(reviewer: Reviewer) -> sql.Writable<Sightings, sql.Everyone> {
  Sightings.whole().for_staff(reviewer)
}

pub fn sightings_for_reviewer(reviewer: Reviewer) -> sql.Rows<Sightings> {
  all_sightings(reviewer).read_only()
}

pub fn sightings_to_review(
  reviewer: Reviewer,
  season_id: Int,
) -> sql.Writable<Sightings, sql.Everyone> {
  all_sightings(reviewer).restrict_to("season_id = {season_id}")
}

// Reviewers see everyone's sightings, and a birdwatcher only their own.
pub fn visible_sightings(user: MaybeStaff<Text>) -> sql.Rows<Sightings> {
  if user.staff is some(reviewer) { return sightings_for_reviewer(reviewer) }
  sightings_for_watcher(user.caller)
}

pub type Rulings {}
Rulings is tables.Shared { name = "ruling" }

pub Rulings is row_ids.Table {
  Key = Int
  fn column() -> row_ids.Column { Rulings.whole().ids_in("id") }
}

// Every way to a ruling takes a reviewer, so nothing that a birdwatcher sees can come from one.
pub fn rulings(_: Reviewer) -> sql.Rows<Rulings> { Rulings.rows().read_only() }

// These can only be added to.
pub fn rulings_to_add(_: Reviewer, season_id: Int) -> sql.Writable<Rulings, sql.Everyone> {
  Rulings.rows().restrict_to("false", after_write: "season_id = {season_id}")
}

// These can only be deleted.
pub fn rulings_to_remove(_: Reviewer) -> sql.Writable<Rulings, sql.Everyone> {
  Rulings.rows().restrict_to("true", after_write: "false")
}
