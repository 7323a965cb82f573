// The length of a count's journeys, and the swaps that shorten them.
import keys
import server/scenarios
import ./helpers { chains, count, recorder, rule, server_keys, with_daily_sightings }

with scenarios, Keys, keys.KeyChecks = server_keys()

fn total_metres() -> Int { count().int_at("total_metres") }

test "a season with no sightings, or one, has no metres" {
  with_daily_sightings(List.filled(each(0, 1), (0, 52.0)), () => { expect total_metres() == 0 })
}

test "one bird's flights are added up, and it isn't made two to save them" {
  with_daily_sightings([(0, 52.0), (1, 52.5), (2, 52.0)], () => {
    expect chains() == [[1, 2, 3]] and total_metres() == 111_196 and count().int_at("birds") == 1
  })
}

test "two birds that stayed put aren't shown changing places" {
  with_daily_sightings([(0, 52.0), (0, 52.5), (1, 52.5), (1, 52.0)], () => {
    expect chains() == [[1, 4], [2, 3]] and total_metres() == 0
    expect count().int_at("birds") == 2 and count().json_at("is_minimum") == "true"
  })
}

test "a chain takes a sighting without giving one" {
  with_daily_sightings([(0, 52.0), (0, 52.5), (1, 52.5)], () => {
    expect chains() == [[1], [2, 3]] and total_metres() == 0
  })
}

test "the metres are those of the shortened journeys" {
  with_daily_sightings([(0, 52.0), (0, 52.5), (1, 52.4), (1, 52.1)], () => {
    expect chains() == [[1, 4], [2, 3]] and total_metres() == 22_240
    for chain in 0..2 {
      expect count().int_at("chains.{chain}.1.metres_from_previous") == 11_120
    }
  })
}

test "a sighting that's halfway between two birds stays where it was found" {
  with_daily_sightings([(0, 52.0), (0, 52.5), (1, 52.25)], () => {
    expect chains() == [[1, 3], [2]] and total_metres() == 27_799
  })
}

test "two birds stay put for 100 days, whichever is reported first" {
  set_time_limit(2m)
  seen = List.filled_by(200, n => (n / 2, if n % 4 is 0 | 3 { 52.0 } else { 52.5 }))
  with_daily_sightings(seen, () => {
    ids = List.filled_by(200, n => n + 1)
    expect chains() == [52.0, 52.5].map(latitude => ids.filter(id => seen[id - 1].1 == latitude))
    reply = count()
    expect reply.int_at("birds") == 2 and reply.json_at("is_minimum") == "true"
    expect reply.int_at("total_metres") == 0 and count().body == reply.body
  })
}

test "journeys aren't shortened against a ruling, until it's removed" {
  with_daily_sightings([(0, 52.0), (0, 52.5), (1, 52.5), (1, 52.0)], () => {
    (verdict, ids) = each<(Text, List<Int>)>(("same", [1, 3]), ("different", [1, 4]))
    expect rule(verdict, ids).status() == 201
    expect chains() == [[1, 3], [2, 4]] and total_metres() == 111_196
    expect recorder().delete("/rulings/1").status() == 204 and total_metres() == 0
  })
}
