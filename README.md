# Comparing sugar boilings

An HTTP service that stretches each sugar batch's sensor history onto a reference batch, by dynamic
time warping. It shows supervisors which stage ran long, on which pan, and where each poor batch
first left the band of normal conditions and stayed out.

## Run it

    stet build
    . demo/settings.sh
    tmp/main

It listens on `HOST` and `PORT` (127.0.0.1:8080), and keeps its data in the folder `DATA` (data/).
Callers send a bearer token. `PAN_TOKENS`, `LAB_TOKENS` and `SUPERVISOR_TOKENS` each list them as
`name:token,name:token`. Give every caller its own name and token. Reports show a pan by that name.

In another terminal, post a made-up week of boilings, and read about it as a supervisor:

    python3 demo/refinery.py
    sue='authorization: Bearer [REDACTED]'
    curl -H "$sue" 127.0.0.1:8080/batches/w8/stages
    curl -H "$sue" 127.0.0.1:8080/products/white/time-lost
    curl -H "$sue" 127.0.0.1:8080/products/white/departures

pan-2 has lost 40 minutes while growing crystals, and the one poor batch had a vacuum leak:

    {"at":"2027-01-08T07:10:00.000Z","stage":"grow","sensor":"vacuum","side":"below",
     "second":4200,"until_second":5670,"value":74.99,"normal":{"low":80.11,"high":82.25}}

## Routes

| Who | Route | Body |
|-|-|-|
| Pan | `PUT /batches/:id` | `{"product":"white","started_at":"2027-01-08T06:00:00Z"}` |
| Pan | `POST /batches/:id/readings` | `{"readings":[{"second":0,"level":35.2,"vacuum":82,"concentration":68.1}]}` |
| Pan | `POST /batches/:id/finish` | `{"seconds":8400}`, the batch's length |
| Lab | `PUT /batches/:id/grade` | `{"label":"A","passed":true}` |
| Supervisor | `PUT /products/:product/reference` | `{"batch":"w1","stages":[{"name":"charge","starts_at_second":0},{"name":"grow","starts_at_second":2400}]}` |

Each of those can be repeated safely. A `second` counts from the batch's start. Level is in percent,
vacuum in kPa below the atmosphere, and concentration in Brix.

| Who | `GET` | Shows |
|-|-|-|
| Any caller | `/batches/:id` | Its pan, length, grade and longest gap between readings |
| Any caller | `/batches/:id/readings` | Its history, in pages |
| Any caller | `/products/:product/batches` | A period's batches, newest first, in pages |
| Supervisor | `/products/:product/reference` | The reference and its stages |
| Supervisor | `/products/:product/band` | The normal band, and the batches that it's made of |
| Supervisor | `/batches/:id/alignment` | Its seconds, matched to the reference's |
| Supervisor | `/batches/:id/stages` | Each stage's duration and time lost, and the longest overrun |
| Supervisor | `/batches/:id/departure` | Its first lasting departure, or null |
| Supervisor | `/products/:product/time-lost` | A period's time lost by stage and pan, worst pan first |
| Supervisor | `/products/:product/departures` | A period's failed batches with their departures, in pages |

A period is `?from=…&to=…` in RFC 3339, and either end can be left out. Pages take `limit` (up to
1,000) and `cursor`, which is the previous page's `next`. `lost_seconds` is net of the time that quick
batches gained, and `overrun_seconds` isn't. An error is `{"error":"code","message":"…"}`. NOTES.md
has the finer rules, such as what counts as normal and as lasting.

## How sure it is

**Proved**
- An alignment runs from the start of both batches to the end of both, and never goes backward in
  either one's time.
- Stage durations are never negative, and add up exactly to the length saved with the batch's
  thinned history.
- A band's reference, and every batch in it, is one whose stored grade is a pass.
- A batch is never judged against a band that it's in, or that has it as its reference.

**Checked on every change to the data**
- The length saved with a thinned history is the one that the pan gave.
- Only the lab grades. Only a batch's own pan starts it, adds readings and finishes it.
- No reading is changed or removed, and a finished batch takes no more.

**Only tested**
- The alignment is the closest match, compared with a search of every path on small inputs.
- On made-up boilings, stage starts and faults are found to within two minutes. Their sensors are
  noisy but well calibrated, and offsets between pans make it less exact. It hasn't seen a real
  pan's data.
- The band's edges, which departure is the first lasting one, the reports' totals, who may read what,
  and the JSON of the replies.
- Accepted readings survive crashes and disk faults, and callers can act at the same time.

test/week.py runs the demo and the longest allowed batch through the built program. slow/season.py
times the largest reports: time lost over 5,000 batches takes about 5 s, and one departure 0.1 s.
