// A plain model of a season, which shares no code with the server, and runs that compare the two.
import json
import keys
import sim
import server/scenarios { Reply, TestClient }
import ./helpers {
  add_account, chains, change_directly, conflict, count, define, is_clash, is_in_use, is_unlisted,
  item_ids, put_flight, recorder, review, rule, server_keys, set_flight, submit, versus,
  with_winter,
}

with scenarios, Keys, keys.KeyChecks = server_keys()

// ## The season, and what the rules say of it

table Site | latitude: F64 | longitude: F64 {
  harbour  | 60.0          | 0.0
  point    | 60.0          | 0.6
  lake     | 60.4          | 0.0
}

// No speed and slack below give a range that's within a kilometre of one of these.
table metres_between(a: Site, b: Site) -> Int {
  :harbour | :point   => 33_358
  :point   | :harbour => 33_358
  :harbour | :lake    => 44_478
  :lake    | :harbour => 44_478
  :point   | :lake    => 55_476
  :lake    | :point   => 55_476
  _        | _        => 0
}

data Seen { owner: Int, hour: Int, site: Site, age: Text?, status: Text }

data Ruled { is_same: Bool, ids: List<Int> }

data Model {
  seen: Map<Int, Seen> = Map(),
  last_id: Int = 0,
  kmh: Int = 40,
  slack_km: Int = 0,
  kind: Text = "one_way",
  ages: List<Text> = ["first-winter", "adult"],
  rulings: Map<Int, Ruled> = Map(),
}

// By their flight and their ages alone.
fn Model.fit(self, one: Int, other: Int) -> Bool {
  (a, b) = (@seen.get(one) else panic("no such id"), @seen.get(other) else panic("no such id"))
  range_km = @slack_km + @kmh * (a.hour - b.hour).abs()
  if metres_between(a.site, b.site) > 1000 * range_km { return false }
  (a_age, b_age) = (a.age else return true, b.age else return true)
  aged =
    (@ages.find(b_age) else panic("it's listed")) - (@ages.find(a_age) else panic("it's listed"))
  aged == 0 or @kind == "unreliable" or (@kind == "one_way" and aged * (b.hour - a.hour) > 0)
}

fn Model.group(self, id: Int) -> List<Int> {
  var members = Set.of([id])
  for _ in 0..@rulings.size {
    for _, ruling in @rulings {
      if ruling.is_same and ruling.ids.any(a => members.has(a)) { members.extend(ruling.ids) }
    }
  }

  members.keys().sorted()
}

fn Model.is_ruled_apart(self, a: Int, b: Int) -> Bool {
  a != b
    and @rulings.any((_, ruling) => not ruling.is_same and ruling.ids.has(a) and ruling.ids.has(b))
}

// All the clashes between two sightings' groups, lowest first.
fn Model.clashes(self, one: Int, other: Int) -> List<(Int, Int)> {
  others = @group(other)
  @group(one)
    .flat_map(a => others.filter(b => not @fit(a, b) or @is_ruled_apart(a, b)).map(b => (a, b)))
}

fn Model.could_be_one(self, one: Int, other: Int) -> Bool { @clashes(one, other).is_empty() }

// Tries each sighting with each bird so far, and as a new one.
fn Model.fewest_birds(self, ids: [Int], birds: [List<Int>]) -> Int {
  id = ids.first() else return birds.size
  var fewest = Int.max_value()
  for at in 0..=birds.size {
    var next = copy birds
    if at == birds.size { next.push([]) }
    if not next[at].all(other => @could_be_one(id, other)) { continue }
    group = @group(id)
    next[at].extend(group)
    fewest = min(fewest, @fewest_birds(ids.filter(other => not group.has(other)), next))
  }

  fewest
}

fn Model.ids_where(self, is_wanted: fn(Seen) -> Bool) -> List<Int> {
  @seen.filter_map((id, seen) => if is_wanted(seen) { id } else { none }).sorted()
}

fn Model.in_order(self, ids: [Int]) -> List<Int> { ids.sorted_by(id => (@seen[id].hour, id)) }

fn Model.metres(self, chain: [Int]) -> Int {
  sites = @in_order(chain).map(id => @seen[id].site)
  List.filled_by(sites.size - 1, i => metres_between(sites[i], sites[i + 1])).sum()
}

fn Model.is_one_bird(self, chain: [Int]) -> Bool {
  not chain.is_empty() and chain.all(a => {
    chain.all(b => @could_be_one(a, b)) and @group(a).all(b => chain.has(b))
  })
}

fn Model.has_swap_left(self, one: [Int], other: [Int]) -> Bool {
  [(0, 0), (0, 1), (0, 2), (1, 1), (1, 2), (2, 2)].any(((from, to)) => {
    swapped = [(one, other), (other, one)].map(((keeper, giver)) => {
      keeper.filter(id => not (from <= @seen[id].hour <= to))
        + giver.filter(id => from <= @seen[id].hour <= to)
    })

    swapped.all(chain => @is_one_bird(chain))
      and swapped.sum(chain => @metres(chain)) < @metres(one) + @metres(other)
  })
}

// ## What the server should answer

fn Model.expect_count(self) {
  accepted = @ids_where(seen => seen.status == "accepted")
  (reply, found) = (count(), chains())
  expect found.flat_map(chain => chain).sorted() == accepted
  expect found.all(chain => chain.all(a => chain.all(b => @could_be_one(a, b))))
  expect found.all(chain => chain.all(a => @group(a).all(b => chain.has(b))))
  expect reply.json_at("flight") == "\{\"max_speed_kmh\":{@kmh}.0,\"slack_m\":{@slack_km * 1000}}"
  expect reply.int_at("rulings") == @rulings.size
  expect reply.int_at("birds") == found.size and found.size == @fewest_birds(accepted, [])

  expect found.all(chain => chain == @in_order(chain))
  expect found.map(chain => chain[0]) == @in_order(found.map(chain => chain[0]))
  expect reply.int_at("total_metres") == found.sum(chain => @metres(chain))
  expect found.all(one => found.all(other => one == other or not @has_swap_left(one, other)))

  different = json.decode<List<Int>>(reply.json_at("must_be_different"))
  expect different.all(id => accepted.has(id)) and Set.of(different).size == different.size
  expect different.all(a => different.all(b => a == b or not @could_be_one(a, b)))
  expect reply.json_at("is_minimum") == "{different.size == found.size}"
}

fn Model.has_unlisted_age(self, id: Int) -> Bool {
  @seen.get(id) is some(seen) and seen.age is some(age) and not @ages.has(age)
}

fn Model.expect_comparison(self, one: Int, other: Int) {
  if @has_unlisted_age(one) or @has_unlisted_age(other) {
    expect is_unlisted(recorder().get("/sightings/{one}/versus/{other}"), "age")
    return
  }

  clashes = @clashes(one, other)
  ruled = if one == other {
    ""
  } else if @group(one).has(other) {
    " same"
  } else if clashes.any(((a, b)) => @is_ruled_apart(a, b)) {
    " different"
  } else {
    ""
  }

  named = if clashes.has((one, other)) { some((one, other)) } else { clashes.min() }
  expect versus(one, other)
    == if named is some((a, b)) { "no{ruled} [{a},{b}]" } else { "yes{ruled}" }
}

// Only accepted sightings are ruled on.
fn Model.inner_clashes(self) -> List<(Int, Int)> {
  @ids_where(seen => seen.status == "accepted").flat_map(id => @clashes(id, id))
}

// Returns true if a change that leads to this season is saved, which it is unless a group would
// hold a clash.
fn Model.expect_saved_unless_clash(self, reply: Reply, status: Int) -> Bool {
  clashes = @inner_clashes()
  expect if clashes.is_empty() {
    reply.status() == status
  } else {
    clashes.any(((a, b)) => is_clash(reply, a, b))
  }

  clashes.is_empty()
}

// ## Steps, which are taken in both

fn Model.rule(edit self) {
  ids = Set.of(List.filled_by(2 + Sim.below(2), _ => 1 + Sim.below(@last_id))).keys()
  is_same = Sim.below(3) > 0
  reply = rule(if is_same { "same" } else { "different" }, ids)
  accepted = @ids_where(seen => seen.status == "accepted")
  if ids.size < 2 {
    expect reply.status() == 400
  } else if not ids.all(id => accepted.has(id)) {
    expect conflict(reply) == "not_accepted"
  } else {
    var next = copy self
    next.rulings[0] = Ruled { is_same, ids }
    if next.expect_saved_unless_clash(reply, 201) {
      @rulings[reply.int_at("id")] = Ruled { is_same, ids }
    }
  }
}

fn Model.remove_ruling(edit self) {
  id = sim.one_of(@rulings.keys() + [99])
  expect recorder().delete("/rulings/{id}").status() == if @rulings.has(id) { 204 } else { 404 }
  _ = @rulings.swap_remove(id)
}

fn Model.report(edit self, client: TestClient, owner: Int) {
  age = sim.one_of<Text?>([none, "first-winter", "adult", "second-winter"])
  seen = Seen { owner, hour: Sim.below(3), site: sim.one_of(Site.all), age, status: "pending" }
  marks: List<(Text, Text)> = if age is some(value) { [("age", value)] } else { [] }
  seen_at = "2027-01-05T1{seen.hour}:00:00Z"
  sent = submit(client, seen_at, seen.site.latitude, marks, seen.site.longitude)
  is_listed = age is not some(value) or @ages.has(value)
  expect sent.status() == if is_listed { 201 } else { 400 }
  if is_listed {
    @last_id += 1
    @seen[@last_id] = seen
  }
}

fn any_status() -> Str {
  sim.one_of(["accepted", "accepted", "accepted", "rejected", "pending"])
}

fn Model.review(edit self, client: TestClient, is_reviewer: Bool, id: Int, status: Str) {
  if is_reviewer and status != "accepted" and @rulings.any((_, ruling) => ruling.ids.has(id)) {
    refused = review(client, id, status)
    expect conflict(refused) == "has_ruling"
    expect @rulings.any((by, ruling) => ruling.ids.has(id) and refused.contains("Ruling {by} "))
    return
  }

  if is_reviewer and status != "rejected" and @has_unlisted_age(id) {
    expect is_unlisted(review(client, id, status), "age")
    return
  }

  expected = if not is_reviewer { 403 } else if @seen.has(id) { 204 } else { 404 }
  expect review(client, id, status).status() == expected
  if is_reviewer and edit @seen.get(id) is some(seen) { seen.status = status }
}

fn Model.withdraw(edit self, client: TestClient, caller: Int, id: Int) {
  expected = match @seen.get(id) {
    some(seen) if seen.owner == caller => if seen.status == "pending" { 204 } else { 409 }
    else => 404
  }

  expect client.delete("/sightings/{id}").status() == expected
  if expected == 204 { _ = @seen.swap_remove(id) }
}

fn Model.set_flight(edit self) {
  (kmh, given_km) = (sim.one_of([20, 40, 50]), sim.one_of<Int?>([none, 0, 37]))
  var body = json.object().put("max_speed_kmh", kmh)
  if given_km is some(km) { body = body.put("slack_m", km * 1000) }

  slack_km = given_km else @slack_km
  if Model { ..self, kmh, slack_km }.expect_saved_unless_clash(put_flight(body.finish()), 204) {
    (@kmh, @slack_km) = (kmh, slack_km)
  }
}

fn Model.define_age(edit self) {
  kind = sim.one_of(["fixed", "one_way", "unreliable"])
  ages = sim.one_of<List<Text>>([
    ["adult"],
    ["adult", "first-winter"],
    ["first-winter", "second-winter", "adult"],
  ])
  in_use =
    @ids_where(seen => seen.status != "rejected" and seen.age is some(age) and not ages.has(age))
  defined = define("age", kind, ages)
  next = Model { ..self, kind, ages }
  if in_use.first() is some(id) {
    expect is_in_use(defined, id)
  } else if next.expect_saved_unless_clash(defined, 204) {
    (@kind, @ages) = (kind, ages)
  }
}

fn Model.change_criteria(edit self) {
  @set_flight()
  @define_age()
}

// Changes one of the things that a clash depends on, in the database and with no check.
fn Model.meddle(edit self) {
  match Sim.below(4) {
    0 => {
      (@kmh, @slack_km) = (sim.one_of([20, 40, 50]), sim.one_of([0, 37]))
      change_directly("update season set max_speed_kmh = {@kmh}::int, slack_m = {@slack_km * 1000}")
    }
    1 => {
      @kind = sim.one_of(["fixed", "one_way", "unreliable"])
      @ages.reverse()
      change_directly(
        "update feature set kind = {@kind}, \"values\" = {@ages}::text[] where name = 'age'"
      )
    }
    else => {
      ids = Set.of(List.filled_by(2, _ => 1 + Sim.below(@last_id))).keys()
      (id, verdict) = ((@rulings.keys().max() else 0) + 1, sim.one_of(["same", "different"]))
      @rulings[id] = Ruled { is_same: verdict == "same", ids }
      change_directly("""
        insert into ruling (id, season_id, reviewer_id, verdict, sightings, reason)
        values ({id}, 1, 1, {verdict}, {ids}::bigint[], 'Photographs')
        """)
    }
  }
}

// ## Generated runs

test "the server agrees with a plain model, whoever does what" (_seed: sim.Seed) {
  set_time_limit(2m)
  with_winter(() => {
    set_flight(`{"max_speed_kmh":40}`)
    clients = [
      add_account("ann", :watcher),
      add_account("bo", :watcher),
      add_account("rae", :reviewer),
    ]
    var model = Model {}
    for step in 0..32 {
      (caller, id) = (Sim.below(3), 1 + Sim.below(model.last_id + 1))
      match step % 4 {
        0 => model.report(clients[caller], caller)
        1 => model.review(clients[2], true, model.last_id, any_status())
        2 => model.review(clients[caller], caller == 2, id, any_status())
        else => if Sim.below(2) == 0 {
          model.withdraw(clients[caller], caller, id)
        } else {
          model.change_criteria()
        }
      }

      if step % 4 < 3 { continue }
      model.expect_count()
      visible = model.ids_where(seen => caller == 2 or seen.owner == caller)
      expect item_ids(clients[caller].get("/seasons/1/sightings")) == visible
    }
  })
}

test "the server agrees with a plain model, whatever is ruled and changed later" (_seed: sim.Seed) {
  set_time_limit(2m)
  with_winter(() => {
    set_flight(`{"max_speed_kmh":40}`)
    var model = Model {}
    while model.last_id < 7 { model.report(recorder(), 0) }
    for id in 1..=6 {
      expect review(recorder(), id).status() == 204
      model.seen[id].status = "accepted"
    }

    for _ in 0..12 {
      model.rule()
      match Sim.below(4) {
        0 => model.remove_ruling()
        1 => model.review(recorder(), true, 1 + Sim.below(7), any_status())
        2 => model.change_criteria()
        else => model.rule()
      }

      model.expect_count()
      for _ in 0..3 { model.expect_comparison(1 + Sim.below(7), 1 + Sim.below(7)) }
    }
  })
}

// Half of the reviews are rejections, so that values often leave their list and come back.
test "the server agrees with a plain model, whatever is rejected and listed" (_seed: sim.Seed) {
  set_time_limit(2m)
  with_winter(() => {
    set_flight(`{"max_speed_kmh":40}`)
    var model = Model {}
    while model.last_id < 3 { model.report(recorder(), 0) }
    for _ in 0..16 {
      status = sim.one_of(["rejected", "rejected", "accepted", "pending"])
      model.review(recorder(), true, 1 + Sim.below(model.last_id), status)
      if Sim.below(8) == 0 { model.report(recorder(), 0) }
      model.define_age()
      model.expect_comparison(1 + Sim.below(model.last_id), 1 + Sim.below(model.last_id))
      model.expect_count()
    }
  })
}

test "a count is right or names a clash, whatever another program changes" (_seed: sim.Seed) {
  set_time_limit(2m)
  with_winter(() => {
    set_flight(`{"max_speed_kmh":40}`)
    var model = Model {}
    while model.last_id < 5 { model.report(recorder(), 0) }
    for id in 1..=5 { model.review(recorder(), true, id, "accepted") }
    for _ in 0..20 {
      match Sim.below(6) {
        0 => model.remove_ruling()
        1 => model.set_flight()
        else => model.meddle()
      }

      model.expect_comparison(1 + Sim.below(5), 1 + Sim.below(5))
      clashes = model.inner_clashes()
      if clashes.is_empty() {
        model.expect_count()
      } else {
        refused = count()
        expect clashes.any(((a, b)) => is_clash(refused, a, b))
        model.remove_ruling()
      }
    }
  })
}
