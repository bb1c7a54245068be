import tasks
import server/scenarios { Reply, power_loss, start }
import ./answers { ask }
import ./refinery { post_levels, start_batch, with_server }

with scenarios

fn stored(query: Str = "") -> Reply { ask("/batches/b1/readings{query}") }

test "readings are rounded, put in order and counted once" {
  with_server(() => {
    _ = start_batch("pan-1", "b1")
    expect post_levels("pan-1", "b1", [(60, 31.236), (0, -0.1)]).int_at("added") == 2
    expect post_levels("pan-1", "b1", [(60, 31.236), (30, 110.0)]).int_at("added") == 1
    first = stored("?limit=2")
    expect first.json_at("readings.0.level") == "-0.10" and first.int_at("readings.1.second") == 30
    expect stored("?cursor={first.text_at("next")}").body
      == `{"readings":[{"second":60,"level":31.24,"vacuum":80.00,"concentration":70.00}],"next":null}`
  })
}

test "a post with one bad reading saves nothing" {
  with_server(() => {
    _ = start_batch("pan-1", "b1")
    _ = post_levels("pan-1", "b1", [(0, 1.0)])
    expect post_levels("pan-1", "b1", [(9, 1.0), (0, 2.0)]).text_at("error") == "reading_differs"
    expect post_levels("pan-1", "b1", [(9, 1.0), (9, 2.0)]).status() == 409
    for bad in [(-1, 1.0), (86_401, 1.0), (5, 110.01), (5, -10.01)] {
      expect post_levels("pan-1", "b1", [(9, 1.0), bad]).status() == 400
    }

    expect post_levels("pan-2", "b1", [(9, 1.0)]).status() == 403
    expect post_levels("pan-1", "b2", [(9, 1.0)]).status() == 404
    expect ask("/batches/b2/readings").status() == 404
    expect stored().int_at("readings.size") == 1
  })
}

test "of two values for one second, only the accepted one is kept" {
  with_server(() => {
    _ = start_batch("pan-1", "b1")
    statuses = simulate(only: [], () => {
      tasks.map_index(2, i => post_levels("pan-1", "b1", [(0, F64(i))]).status())
    })

    expect statuses.sorted() == [200, 409]
    expect stored().json_at("readings.0.level") == if statuses[0] == 200 { "0.00" } else { "1.00" }
  })
}

test "whatever fails, accepted readings are kept, and a retry adds none twice" {
  with_server(() => {
    _ = start_batch("pan-1", "b1")
    levels = [(0, 1.0), (30, 2.0)]
    reply = simulate(() => post_levels("pan-1", "b1", levels))
    if reply.end is :status(200) { expect stored().int_at("readings.size") == 2 }
    expect post_levels("pan-1", "b1", levels).status() == 200
    power_loss()
    start([])
    expect stored().int_at("readings.size") == 2
  })
}
