# Reviews

## 2027-01-06, of 0d7c363

**No bug was found.**

### What was tried
All of it was through two copies of the built server on one Postgres database.

- **Random journeys.** 300 of them, with 40 steps each: uploads, handovers, deliveries, new limits, decisions and all eight corrections. After each step, the refusal, the figures, the review mark, the timelines and the report matched a second-by-second model that was written for this review.
- **Odd input.** Offsets, leap seconds, fractions, the edges of the allowed temperatures and text lengths, exponents, repeated keys, NUL and other odd text, bad cursors, and 2 MB of malformed JSON. The README's example works as written.
- **Strangers and repeats.** The routes with no token, a bad one and each role. Idempotency keys that were repeated, raced, reused and shared between accounts.
- **Races and a restart.** 16 callers on three shipments for 50 seconds, while one copy was killed and restarted. No reply was a 5xx, and all 10,788 acknowledged readings were still with their custodian.
- **Size.** With 249,000 readings on 100 legs, all of them later voided, no request that was sent alone took over 2.2 seconds. A database with 8,000 shipments and 2.4 million readings was no slower. The one slow case was contrived: paging through 100,000 voided readings of a single second took 32 seconds in all.

### For the owner to decide
Each of these is what README.md or NOTES.md describes, but could hurt someone. The range is 2 to 8 °C, the longest gap 900 seconds and the budget 600. Times are minutes from the start.

1. **A custodian can all but erase their own excursion.** With 5 °C at 0 and 20, -20 °C at 10 and delivery at 20, it's `over_budget` with 1,200 seconds. They then upload 5 °C one second either side of the -20 °C, and it's `within_budget` with 2 seconds, which is also what they're charged. That would mark a decision, but before there is one, only `out_of_range_readings` and the timeline hint at it. Should a late upload that lowers the total need quality staff, as a handover does?
2. **A file with hot readings can be refused without a trace.** A shipment has 5 °C at 0 and 10, is delivered at 10, and is released. A second logger's file has 30 °C at 3 and 5, and 30.125 °C at 7. It gets 400 for the third decimal place, and the shipment stays `within_budget` and unmarked. Only the custodian knows, so it rests on their sending it again.
3. **A shipment can be `within_budget` with hot readings set aside.** Ordinary staff record delivery at 10, and the carrier then uploads 5 °C at 0 and 10, and 30 °C at 20 and 30. If the delivery was dated too early, the only sign is `set_aside_out_of_range` 2, and `GET /shipments` can't filter by that. The tickets ask for this verdict.
4. **A logger that runs on can spoil a verdict for good.** A shipment is `within_budget` and released. Its first carrier then uploads 100,000 readings of 5 °C, all from after delivery. The last batch gets 409, and the shipment is `incomplete`, which no correction can undo. Any custodian who has had a leg can do this, at any time.
5. **A custodian can be charged for another's reading, and not see why.** The carrier has 5 °C at 0 and 10, and hands over at 10. The warehouse has 30 °C at 10, and 5 °C three seconds later and at 20. The carrier is charged 600 seconds, with null temperatures, and the warehouse 3. Whether to show the temperature is the open question in NOTES.md.
6. **Hot readings that are far apart use no budget.** 40 °C at 0, 20, 40 and 60, with delivery at 60, is `incomplete` with no excursion time. The timeline has one gap and no temperature, and the report ranks that custodian below one with a single second of excursion.
7. **One large shipment can hold up the rest.** Each upload takes about 0.3 seconds on a shipment that's nearly full, and they take turns. While 60 were queued, an upload to another shipment waited 16 seconds in one run and 2 in another. Of 200 sent at once, 85 got 503, and none of those was stored.

## 2027-01-06, again, of 5e87649

The code is the same as above, so this looked where that review didn't. **One bug was found, and it's only of speed.** No wrong answer or lost data was found, apart from the documented gap in point 8.

### Bug: reading the whole report takes minutes on a large database
- **Input.** 250,000 delivered shipments, which is a year at 700 a day. Each has one of 200 products, and three legs with any of 50 custodians, all picked at random. Call `GET /reports/budget-use`, and follow `next` to the end. That's 10,000 rows in 100 pages, since `limit` can't be over 100. The shipments and legs were inserted by SQL, with no readings and with the database's rules on, and then vacuumed and analyzed.
- **The right answer.** Those rows in seconds. It's the report that SPEC.md asks for, "across all shipments", and the same rows come back in 10 seconds from 200 calls with `?product_id=`.
- **What it did.** The rows were right, but took 166 seconds in all, with no other caller. With 100,000 shipments it took 73 and 78 seconds in two runs, against 2 by product. No one page is slow, so a small database, or a caller who only wants one product, won't notice.

### What was tried
All of it was through the built server on Postgres. "Agreed" means that each shipment's totals and counts were those worked out afresh from its listed readings.

- **Upgrades.** Databases that were filled through the real builds of ae698d2, 8e52300 and 512592e, each alone and all in turn, and then opened by three new copies at once. Figures, marks, timelines and idempotency keys were kept, and all agreed after 1,500 more random steps. The old builds then refused to start.
- **Outages.** Eight callers retried with keys on two copies, through 678 cut connections, 361 lost replies to a commit, a database that was down and then silent, a frozen copy and three Postgres crashes. All 1,695 journeys had each write saved exactly once, and agreed. No good token got 401.
- **The database.** A dump and a restore kept the data, and readings still couldn't be deleted. Uploads that raced still agreed when the role's defaults were repeatable read, another time zone and another date style.
- **Its own output as input.** 18,002 listed readings were sent again, voided, and restored from the correction's list, which left the totals as they began.
- **Broken bodies.** Ones that were cut short, doubled, gzipped, in UTF-16 or with a byte order mark were refused, and nothing was stored.
- **Size.** The longest timeline, with 125,000 excursions and 124,999 gaps, is 28 MB and took under a second. Forty at once took 6 seconds, and the server peaked at about 550 MB. Full pages of the longest corrections and decisions were quick. So were the shipment and leg filters on 100,000 shipments.

### For the owner to decide
These follow the seven above, with the same limits.

8. **An old copy that's left running can store a false `within_budget`.** README.md says to stop them first, but nothing enforces it. A shipment has 5 °C at 0, 15, 30 and 45, and delivery at 45. Those at 15 and 30 are voided, so it's `incomplete`. An upload of 5 °C at 1 through a running 512592e made it `within_budget`, though its timeline had a gap of 2,640 seconds. The new build then accepted a release on that verdict. It stays wrong after the old copy stops, until the shipment is assessed again, as by `adopt-limits`.
9. **A custodian who sends nothing can be counted as safe.** A warehouse holds a shipment from 1 to 14, and has no readings. The carrier has 5 °C at 0 and 15, and delivery is at 15. It's `within_budget`, and the warehouse has 780 safe seconds and none unknown. That follows from the one series, but with a longest gap of hours, a whole stop on a loading dock could pass this way.
10. **Tightening a product's limits marks no release.** A shipment with 7 °C is released, and the product's maximum is then lowered to 6 °C. It stays `within_budget` and out of `?needs_review=true`. Only `has_old_limits` shows it, until someone adopts the limits for that shipment.
11. **A blank or misspelt filter is ignored.** `GET /legs?reference=` lists all of the caller's legs, and a leg doesn't show its reference. So a script that has a blank reference and takes the first leg would upload to the wrong shipment. `GET /shipments?needs-review=true` lists every shipment.
12. **`/healthz` says 200 while Postgres is down,** though the other routes then get 503. A monitor that watches only that won't see the outage.
13. **A repeat of a 409 `too_many_readings` under the same `Idempotency-Key` has no `x-partly-done`.** NOTES.md says that the 409 has it, and the first one does. The flag is saved either way, so this only matters to a client that lost the first reply and goes by the header.
