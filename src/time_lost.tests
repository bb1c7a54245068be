import ./stages { Stage }

type Pan = a | b | c
type Lost = Int where -3 <= it <= 3

// Each batch is its pan, and the time that it lost in each of two stages.
fn tally_of(batches: [(Pan, Lost, Lost)]) -> Tally {
  var tally = Tally([
    Stage { name: "seed", starts_at_second: 0 },
    Stage { name: "grow", starts_at_second: 10 },
  ])

  for (pan, seed, grow) in batches {
    tally.add(pan.name, [timed("seed", 0, seed), timed("grow", 10 + seed, grow)])
  }

  tally
}

fn timed(name: Str, starts_at_second: Int, lost_seconds: Int) -> StageTime {
  StageTime {
    name,
    starts_at_second,
    seconds: 10 + lost_seconds,
    reference_seconds: 10,
    lost_seconds,
  }
}

test "the worst pan is the one that lost most, and not the busiest or the one that overran most" {
  tally = tally_of([(:a, 3, -3), (:a, 3, -3), (:a, 0, -1), (:b, 0, 0), (:b, 1, 0), (:c, 0, 2)])
  expect tally.worst_first().map(row => row.pan) == ["c", "b", "a"]
}

test "pans that lost the same time are in order of their names" {
  expect tally_of([(:c, 1, 0), (:a, 0, 1), (:b, 2, -1)]).worst_first().map(row => row.pan)
    == ["a", "b", "c"]
}

fn plain_stage(name: Str, losses: [Int]) -> StageLoss {
  StageLoss {
    name,
    lost_seconds: losses.sum(),
    overrun_seconds: losses.filter(lost => lost > 0).sum(),
  }
}

test "each pan is listed once, with the losses of its own batches" (
  batches: List<(Pan, Lost, Lost)>,
) {
  rows = tally_of(batches).worst_first()
  for pan in Pan.all {
    own = batches.filter(batch => batch.0 == pan)
    listed = rows.filter(row => row.pan == pan.name).map(row => row.loss.value)
    expect listed.size == min(own.size, 1)
    for loss in listed {
      expect loss.batches == own.size
      expect loss.stages == [
        plain_stage("seed", own.map(batch => Int(batch.1))),
        plain_stage("grow", own.map(batch => Int(batch.2))),
      ]
    }
  }
}
