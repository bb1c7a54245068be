# Comparing sugar boilings

A sugar refinery grows crystals in batches, in vessels called pans, and no two batches take the same
time. This HTTP service helps supervisors to see why. Pans post their level, vacuum and syrup
concentration while they boil, and the lab later passes or fails each batch. The service then shows
which stage of a batch ran long, which pan loses the most time, and where a poor batch first left normal
conditions. Supervisors can also watch batches while they boil.

## How it compares batches

- A **point** is the average of a batch's readings over a short time. A batch is cut into at most 500 equal
  spans of whole seconds, and each span that has readings gives one point.
- The **reference** is a passed batch that a supervisor picks as the model for its product, and on which they
  mark the stages. Each product has one, which all pans share.
- An **alignment** matches each of a batch's points with the reference's points that are most like it, even
  though the two ran at different speeds. The method is called dynamic time warping. The alignment carries the
  stages over to the batch, and its **time lost** is how much longer they took than the reference's.
- A **tolerance** is a difference that's too small to matter to a boiling. It's 2 for level, 1 for vacuum and
  0.5 for concentration.
- The **band** is the normal range of each sensor at each of the reference's points. It covers what the
  product's latest 100 passed batches read there, apart from the extremes, and one tolerance more on each side.
  A supervisor can **freeze** it on the batches that it has, so that slow wear doesn't become normal.
- A **departure** is a time when one sensor stays outside the band, on one side, for at least five minutes and
  three points. A **poor** batch is one that the lab failed.
- A **gap** is the time between two of a batch's points, or between an end of the batch and its nearest point.
  A **silence** is a gap of over five minutes that's also over three times the reference's median gap. Nothing
  is matched or judged during a silence.

## Run it

You need Stet to build the service, and Python 3 and curl for the demo. These commands start it with the
demo's tokens:

    stet build
    . demo/settings.sh
    tmp/main

In another terminal, post a made-up week of boilings. Then ask, as the supervisor sue, what went wrong with
the poor batch w8:

    python3 demo/refinery.py
    sue='authorization: Bearer [REDACTED]'
    curl -s -H "$sue" 127.0.0.1:8080/batches/w8/departure | python3 -m json.tool

The reply shows a vacuum leak. It began 4,200 seconds into the batch, while the crystals were growing:

```json
{
    "reference": "w1",
    "band_batches": [
        "w7",
        "w6",
        "w5",
        "w4",
        "w3",
        "w2",
        "w1"
    ],
    "departure": {
        "at": "2024-03-08T07:10:00.000Z",
        "stage": "grow",
        "sensor": "vacuum",
        "side": "below",
        "second": 4200,
        "until_second": 5670,
        "value": 74.99,
        "normal": {
            "low": 80.11,
            "high": 82.25
        }
    },
    "unjudged_seconds": 0
}
```

The demo has more to show:

    curl -s -H "$sue" 127.0.0.1:8080/batches/w8/stages
    curl -s -H "$sue" 127.0.0.1:8080/products/white/time-lost
    curl -s -H "$sue" 127.0.0.1:8080/boiling

The first reply says that w8 lost 1,050 seconds, all of them in the stage `grow`. The second says that pan-2 is
the worst pan, and lost 40 minutes in the week. The third has w9, which is still boiling. It lost ten minutes
while concentrating, and `out_now` shows that it's leaking.

The service listens on `HOST` and `PORT`, which are 127.0.0.1 and 8080 unless you set them. It keeps its data in
the folder that `DATA` names, or else in data/. Callers send a bearer token. `PAN_TOKENS`, `LAB_TOKENS` and
`SUPERVISOR_TOKENS` each list those as `name:token,name:token`. Give every caller its own name and token, since
reports show a pan by that name.

## Routes

These routes record batches and supervisors' choices.

| Who | Route | Body |
|-|-|-|
| Pan | `PUT /batches/:id` | `{"product":"white","started_at":"2027-01-08T06:00:00Z"}` |
| Pan | `POST /batches/:id/readings` | `{"readings":[{"second":0,"level":35.2,"vacuum":82,"concentration":68.1}]}` |
| Pan | `POST /batches/:id/finish` | `{"seconds":8400}`, the batch's length |
| Lab | `PUT /batches/:id/grade` | `{"label":"A","passed":true}` |
| Supervisor | `PUT /products/:product/reference` | `{"batch":"w1","stages":[{"name":"charge","starts_at_second":0},{"name":"grow","starts_at_second":2400}]}` |
| Supervisor | `PUT /batches/:id/withdrawal` | `{"reason":"steam failed"}`, to leave it out of time lost, the poor batches and the band |
| Supervisor | `DELETE /batches/:id/withdrawal` | None. It restores the batch |
| Supervisor | `PUT /products/:product/band/freeze` | None. It holds the band on the batches that it has now, and gives `{"frozen_by":"sue"}` |
| Supervisor | `DELETE /products/:product/band/freeze` | None. The band follows the latest batches again, and it gives `{"frozen_by":null}` |

Each of those can be repeated safely. A `second` counts from the batch's start. Level is in percent,
vacuum in kPa below the atmosphere, and concentration in Brix.

These routes only read.

| Who | `GET` | Shows |
|-|-|-|
| Any caller | `/batches/:id` | Its pan, length, grade, longest gap between readings, and who has `withdrawn` it and why |
| Any caller | `/batches/:id/readings` | Its history, in pages |
| Any caller | `/products/:product/batches` | A period's batches, newest first, in pages |
| Supervisor | `/products/:product/reference` | The reference and its stages |
| Supervisor | `/products/:product/band` | The normal band, the batches that it's made of, and who it's `frozen_by`, or null |
| Supervisor | `/batches/:id/alignment` | Its seconds, matched to the reference's |
| Supervisor | `/batches/:id/stages` | Each stage's duration and time lost, and the longest overrun |
| Supervisor | `/batches/:id/departure` | Its first lasting departure or null, and `unjudged_seconds`, for which it was silent |
| Supervisor | `/products/:product/time-lost` | A period's time lost by stage and pan, worst pan first |
| Supervisor | `/products/:product/departures` | A period's failed batches with the same two, in pages |
| Supervisor | `/batches/:id/progress` | A boiling batch's `reference_second`, time lost, `expected_end`, stages so far, first departure, and those that are `out_now` |
| Supervisor | `/boiling` | Every product's unfinished batches that aren't withdrawn, newest first, in pages. Each has `quiet_seconds`, and its `progress` or else a `problem` |

A period is `?from=…&to=…` in RFC 3339, and either end can be left out. Pages take `limit` (up to
1,000) and `cursor`, which is the previous page's `next`. `lost_seconds` is net of the time that quick
batches gained, and `overrun_seconds` isn't. An error is `{"error":"code","message":"…"}`. NOTES.md
has the finer rules, such as exactly when a reading counts as normal.

## What the answers can miss

### Stages and time lost

- A wait between two stages may be charged to either, since the sensors look the same at the end of one and the
  start of the next.
- An abandoned batch counts as time gained until it's withdrawn. A batch that's closed late is charged for that
  time, whether or not it was silent.

**One reading alone doesn't decide where a finished batch's silence falls, if there are others on its side.**
That keeps a stray reading from moving the stages, but it has limits:
- A reading that's alone on its side still decides, and so can two strays in a row. Readings that are averaged
  into one point count as one. None of those shapes the band.
- Among just two or three readings, a stray that's like another moment of the boiling may be believed.
- A stray that's within four readings of its true moment passes for speed, and can move a stage by that much. A
  batch that really runs at over three times the reference's speed beside a silence is placed a little short.

### Departures

These faults can go unseen:
- One normal reading ends a departure, so a fault that lets up every few minutes has none.
- A stage may run at any speed, so a fault may pass for a change of speed. That's likeliest in the only sensor
  that shows a stage's progress, as concentration does before seeding. It then shows as time lost or gained,
  or not at all.
- A pan whose sensors read a little off is given more room, so a fault of up to three tolerances passes for a
  change of speed more easily there.

The wrong sensor can be blamed:
- One sensor that's far off doesn't pull the match away from two that agree with the reference, because it never
  counts for more than 2.2 tolerances. Far off is three tolerances or more: 6 in level, 3 in vacuum or 1.5 in
  concentration. The other two have to show the stage's progress, as they do in growing.
- If those two differ even slightly from the reference's, the fault may be blamed on one of them, and may move a
  boiling batch's place. Half a tolerance is enough. For example, a level that's 8 too high for 50 minutes of
  growing is reported as a low concentration if the reference's vacuum reads just 0.5 below the batch's.
- A smaller fault may go unseen or be blamed on another sensor, and so may two sensors that are off together.

A good batch can depart:
- Pans' sensors are expected to read within a tolerance of the good batches'. Of made-up good batches that were
  up to 0.8 of a tolerance off, with noise, about 1 in 1,000 departed.
- The band can't show a corner that the boiling turns between two of the reference's usual readings. A good
  batch that waits just there can depart, if its sensors or the reference's are also off. With a reference
  that's up to a tolerance off, that happened to about 1 in 500 made-up batches.

**What a batch does before the reference's first reading, or after its last, makes no departure.** The match
says where those parts are, and the clock doesn't.
- A reference that's read from second 0 also has a part before its first reading. A pan that idles there before
  charging doesn't depart, so a pump that fails while it idles goes unseen.
- Any other real fault in those parts goes unseen too, as in a pan that never gets past the reference's first
  conditions, or that has reached its last. A reference that starts late or stops early leaves that much of
  every boiling unjudged.
- A fault in two sensors also goes unseen if it's confined to the reference's first or last five minutes, and
  reaches that end of the batch.
- `unjudged_seconds` doesn't count those parts, and they still count as time lost.

### The reference and the band

- A batch with a silence can't be the reference, but the reference itself sets what a silence is. So one whose
  readings are all far apart is accepted, and gives poor answers until it's replaced.
- Pans are expected to report at least once a minute. Mixing much slower reports with those can get a band
  refused, or make good batches depart.
- Where fewer than three of the band's batches had readings, it's put around just one batch's values.
- Where its batches are read at other seconds than the reference, missed readings can shift a range by up to a
  tolerance.

### A frozen band

- A frozen band loses a batch while that's failed or withdrawn, and gains none. With fewer than five left it's
  refused, until they're back or a supervisor unfreezes it. There's no warning before it runs short.
- A band that's frozen on just five batches can't judge one of its own.
- A frozen band may take a reference from outside its freeze, which can move its ranges.
- A release from before freezes won't start while any product is frozen. Unfreeze them all to go back.

### A boiling batch's progress

A boiling batch's match may stop at any point of the reference. `reference_second` is where it fits the readings
so far best, or the earliest such point. The batch is then compared with that much of the reference, just as a
finished one is with all of it.

The readings can't always settle how far it has come, and progress doesn't say when they can't. Later readings
may revise the answer:
- Where the reference holds still, a batch that's on time looks like one that has stalled. It's put at the
  start of that stretch, or with noise anywhere in it, until its readings move on.
- A fault that looks like another part of the boiling can move the answer, and then another sensor may be
  blamed. In made-up boilings, one far-off sensor in growing moved it by over 200 seconds for about 1 batch
  in 650, and by 11 minutes at most. Two such sensors, or one in another stage, can move it much further.
- One reading after a silence may move it anywhere, until more arrive. Without a silence, a latest reading
  that's just like a later moment can move it by up to about half an hour.
- A stage at several times the usual speed may be placed up to five minutes short, at its first readings or
  in discharging.
- The answer is always one of the reference's points, so `lost_seconds` is no finer than their spacing.

### Lists, and how long they take

- An unknown query name is ignored, so a misspelled `from` gives all of a product's batches.
- Time lost over 5,000 batches takes 5 to 8 s, and one departure takes 0.2 s.
- `/boiling` takes about 0.3 s for 20 batches that each have three hours of readings, one a second, with a
  full band of 100. Each further product on the page adds about 0.1 s for its band. It doesn't hold up the
  pans: beside four supervisors who refreshed without a pause, a post took 3 ms, and at worst 11 ms.
- A page of 1,000 such batches takes 5 s, and one of 100 batches of 24 hours takes 3 s. A request is
  stopped after 30 s, so a page that would take longer needs a smaller `limit`. If the store's files can't
  be read, the whole request fails, as on other routes.
- Freezing a full band takes about 0.15 s, or twice that if all its batches missed readings. The pans only
  wait for that if the band changes meanwhile.

## What is proved, and what is only tested

A rule that's proved holds for every input, and `stet prove` checks the proofs. A rule that's tested has held for
the inputs that `stet test --scripts` tries. In short, it's proved that the times add up, that the right batches
shape a band, and that only the right callers change the data. Whether a match is good, and whether a departure
is right, are only tested, and only on made-up boilings.

### Proved

Alignments and time lost:
- A finished batch's alignment runs from the start of both batches to the end of both, and never goes
  backward in either one's time.
- A batch's stages follow one another, none has a negative duration, and they add up exactly to the
  length that its pan gave.
- The longest overrun is the stage that lost the most time, and the earlier one in a tie.
- In a report of time lost, the pans add up to the total, and so they do in each stage. The stages add
  up to each pan's loss, and to the total. The worst pan is first. The total is how much longer the
  batches that were found took than the reference. Finding a period's batches, and which pan each is
  charged to, are only tested.
- In matching, a moment at which two sensors agree exactly counts as closer than one at which all three
  are a tolerance off, however far off the third is. Real sensors seldom agree exactly, so this doesn't
  prove that a departure names the right sensor. "Departures" above has a case where it doesn't.

Which batches are in a band:
- A band has 5 to 100 batches, each counted once. They and the reference are all of the band's product,
  and the lab's latest grade for each is a pass.
- Unless the product is frozen, no passed batch is left out in favor of an older one, except one that's
  withdrawn or being judged. That the band takes all 100 when it can is only tested.
- A frozen band has the batches in its freeze and no others, on every route. They keep their order, and
  one is left out only while it's failed, withdrawn or being judged. The reference isn't frozen: a new one
  can come from outside the freeze, and can move the band's ranges, since the batches are stretched onto it.
- A new freeze has only passed batches of its product that aren't withdrawn, with none left out in favor
  of an older one. It stays as it is until a supervisor unfreezes it. That it has all of the band's
  batches, in their order, is only tested. So are a freeze's refusals, and the name in its reply.
- A withdrawn batch is never a reference, in a band or counted in time lost. Leaving it out of the poor
  batches is only tested.
- When one batch's departure is asked for, that batch is never in the band, nor its reference.

Boiling batches, both in a batch's progress and in `/boiling`:
- The stages so far follow one another, none is negative, they add up exactly to the second of the latest
  stored reading, and their losses add up to `lost_seconds`.
- The batch is judged by its product's passed reference, and a band of that product's passed batches that
  aren't withdrawn. It's never in the band, nor its reference.
- A batch or a product that can't be compared doesn't get `/boiling` refused. Each entry has a progress or
  a problem and never both, and `quiet_seconds` is never negative. Which batches are listed is only tested.

Who may change what:
- Every route but /healthz needs a token.
- Only a batch's own pan starts it, adds readings and finishes it. Only the lab grades, and only a
  supervisor picks a reference.
- Only a supervisor withdraws or restores a batch, and that changes no reading, length or grade.
- Only a supervisor freezes or unfreezes a band, and a freeze is stored in their own name. Neither changes a
  batch, a reading, a reference or another product's freeze. No change to a batch or a reference unfreezes it.
- No new batch is stored with a start over 24 hours ahead of the service's clock.
- The readings or grade of a request that succeeds are stored. No route changes or removes a reading,
  and a finished batch takes no more. Rounding a reading to two places is only tested.

### Where the proofs stop

- They say which batches' stored histories a band is made from. Working out its ranges is only tested, and
  so is the rule that a reference from outside the band gives it no values. No departure is proved right.
- They end at the records that go into a reply, and don't cover its JSON.
- They take the libraries' word for who a caller is, and for what the store reads and saves.
- Those about a batch's length, and that the reference is of its product and isn't withdrawn, hold for
  data that only this service has written. They start from an empty store, and nothing checks old rows
  at startup.
- They don't say that a valid request is accepted, or that no request panics. The tests do.
- That watching changes nothing isn't a claim. Both are `read` routes, which the compiler doesn't let save.

### Checked as it runs

- The rules on who may write what, on history, on starts, on references, on freezes and on a finished
  batch's length are also checked on every change to the data. A change that breaks one saves nothing.
- In the list of poor batches, each is checked not to have passed just before it's judged. Given that
  check, it's proved not to be in the band, nor its reference.

### Only tested

- The alignment is the closest match, compared with a search of every path on small inputs. The
  proofs above would hold for a poor match too.
- Missed readings in passed batches don't widen the band, and only a silence can get it refused. A stray reading
  beside a silence neither widens it nor moves the stages. Those are tried with random outages anywhere in
  made-up boilings, within the limits above.
- A reference with a silence is refused, and `unjudged_seconds` adds up the silences.
- A batch that goes through the good batches' conditions doesn't depart, wherever it's read or waits, and nor
  does one that's inside the band at its own seconds. Those are tried on random made-up boilings, within the
  limits above.
- The band's edges, which sensors are to blame at each point, and which departure comes first are compared with
  plain versions on small random histories. A plain version is a slow, simple one that's written separately. These
  share the matching with the real code, and the one for blame is also tried on made-up boilings with no silence.
- On made-up boilings, stage starts and faults of about half an hour are found to within two minutes.
  So is one sensor that's far off for any ten minutes or more of growing. The service hasn't seen a real
  pan's data.
- How far a boiling batch has come, and `out_now`, are compared with plain versions on small inputs.
  Made-up batches that are only slow or quick are placed to within three minutes, or five with a stage at
  up to six times the speed.
- `/boiling` has each unfinished batch that isn't withdrawn exactly once, in order, with the right problem.
  That's compared with a plain version of the server, and tried on random readings and references.
  `quiet_seconds` and `expected_end` are tried on examples.
- How readings are averaged into points, and the stage in which a departure is shown, are tried on examples.
- Which writes are accepted, and which batches a report has, are compared with a plain version of the
  server on random requests.
- Every route is called with each role, to test which token has which role, and who may read what.
- Accepted readings, finishes and freezes survive crashes and disk faults, and callers can act at the same time.

test/week.py runs the example above and the longest allowed batch through the built program. slow/season.py times
the largest reports, and slow/floor.py times `/boiling` and a freeze, with the pans' posts beside them.
