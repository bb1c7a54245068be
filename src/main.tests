import server/access_test { Customer }
import server/request_search
import server/scenarios
import ./refinery { boil, caller, choose_reference, post_levels, start_batch, with_server }
import ./synthetic { Plan }

fn set_up(name: Str) -> Customer {
  for i in 0..7 { boil("{name}-{i}", Plan { seed: i, interval: 1200 }, i < 6) }
  _ = choose_reference("{name}-0")
  _ = start_batch("pan-1", "{name}-open")
  _ = post_levels("pan-1", "{name}-open", [(0, 1.0), (30, 2.0)])
  Customer { people: [caller("sue"), caller("lab"), caller("pan-1"), caller("pan-2")] }
}

test "no sequence of requests breaks a rule or gets a 500" (seed: request_search.Seed)
    with scenarios {
  set_time_limit(120s)
  request_search.run(with_server, seed, set_up)
}

fn set_up_roles(name: Str) -> Customer {
  Customer {
    ..set_up(name),
    refused: [
      (caller("sue"), "PUT POST /batches/*"),
      (
        caller("lab"),
        "GET /* except /healthz /batches/:id /batches/:id/readings /products/:product/batches",
      ),
      (caller("lab"), "PUT POST /* except /batches/:id/grade"),
      (
        caller("pan-1"),
        "GET /* except /healthz /batches/:id /batches/:id/readings /products/:product/batches",
      ),
      (
        caller("pan-1"),
        "PUT POST /* except /batches/:id /batches/:id/readings /batches/:id/finish",
      ),
    ],
  }
}

test "each route, including any new one, refuses the roles that it isn't for" with scenarios {
  set_time_limit(5m)
  access_test.run(with_server, set_up_roles, [:shared("/*")])
}
