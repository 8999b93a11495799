# Reviews

## 2027-01-06, of 0d7c363

**No bug was found.**

### What was tried
All of it was through two copies of the built server on one Postgres database.

- **Random journeys.** 300 of them, with 40 steps each: uploads, handovers, deliveries, new limits, decisions and all eight corrections. After each step, the refusal, the figures, the review mark, the timelines and the report matched a second-by-second model that was written for this review.
- **Odd input.** Offsets, leap seconds, fractions, the edges of the allowed temperatures and text lengths, exponents, repeated keys, NUL and other odd text, bad cursors, and 2 MB of malformed JSON. The README's example works as written.
- **Strangers and repeats.** The routes with no token, a bad one and each role. Idempotency keys that were repeated, raced, reused and shared between accounts.
- **Races and a restart.** 16 callers on three shipments for 50 seconds, while one copy was killed and restarted. No reply was a 5xx, and all 10,788 acknowledged readings were still with their custodian.
- **Size.** With 249,000 readings on 100 legs, all of them later voided, no request that was sent alone took over 2.2 seconds. A database with 8,000 shipments and 2.4 million readings was no slower. The one slow case was contrived: paging through 100,000 voided readings of a single second took 32 seconds in all.

### For the owner to decide
Each of these is what README.md or NOTES.md describes, but could hurt someone. The range is 2 to 8 °C, the longest gap 900 seconds and the budget 600. Times are minutes from the start.

1. **A custodian can all but erase their own excursion.** With 5 °C at 0 and 20, -20 °C at 10 and delivery at 20, it's `over_budget` with 1,200 seconds. They then upload 5 °C one second either side of the -20 °C, and it's `within_budget` with 2 seconds, which is also what they're charged. That would mark a decision, but before there is one, only `out_of_range_readings` and the timeline hint at it. Should a late upload that lowers the total need quality staff, as a handover does?
2. **A file with hot readings can be refused without a trace.** A shipment has 5 °C at 0 and 10, is delivered at 10, and is released. A second logger's file has 30 °C at 3 and 5, and 30.125 °C at 7. It gets 400 for the third decimal place, and the shipment stays `within_budget` and unmarked. Only the custodian knows, so it rests on their sending it again.
3. **A shipment can be `within_budget` with hot readings set aside.** Ordinary staff record delivery at 10, and the carrier then uploads 5 °C at 0 and 10, and 30 °C at 20 and 30. If the delivery was dated too early, the only sign is `set_aside_out_of_range` 2, and `GET /shipments` can't filter by that. The tickets ask for this verdict.
4. **A logger that runs on can spoil a verdict for good.** A shipment is `within_budget` and released. Its first carrier then uploads 100,000 readings of 5 °C, all from after delivery. The last batch gets 409, and the shipment is `incomplete`, which no correction can undo. Any custodian who has had a leg can do this, at any time.
5. **A custodian can be charged for another's reading, and not see why.** The carrier has 5 °C at 0 and 10, and hands over at 10. The warehouse has 30 °C at 10, and 5 °C three seconds later and at 20. The carrier is charged 600 seconds, with null temperatures, and the warehouse 3. Whether to show the temperature is the open question in NOTES.md.
6. **Hot readings that are far apart use no budget.** 40 °C at 0, 20, 40 and 60, with delivery at 60, is `incomplete` with no excursion time. The timeline has one gap and no temperature, and the report ranks that custodian below one with a single second of excursion.
7. **One large shipment can hold up the rest.** Each upload takes about 0.3 seconds on a shipment that's nearly full, and they take turns. While 60 were queued, an upload to another shipment waited 16 seconds in one run and 2 in another. Of 200 sent at once, 85 got 503, and none of those was stored.
