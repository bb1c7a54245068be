import server/access_test { Customer }
import server/request_search
import server/scenarios
import ./refinery { boil, caller, choose_reference, post_levels, start_batch, with_server }
import ./synthetic { Plan }

fn set_up(name: Str) -> Customer {
  for i in 0..7 { boil("{name}-{i}", Plan { seed: i, interval: 1200 }, i < 6) }
  _ = choose_reference("{name}-0")
  _ = start_batch("pan-1", "{name}-open")
  _ = post_levels("pan-1", "{name}-open", [(0, 1.0), (30, 2.0)])
  Customer { people: [caller("sue"), caller("lab"), caller("pan-1"), caller("pan-2")] }
}

test "no sequence of requests breaks a rule or gets a 500" (seed: request_search.Seed)
    with scenarios {
  set_time_limit(120s)
  request_search.run(with_server, seed, set_up)
}
