# Notes

## Rules that must always hold
1. The same custody and the same readings give the same totals, shares, timeline, out-of-range counts and report. It makes no difference what order they're recorded in, how often a reading is repeated, or whether the custody was corrected or recorded that way from the outset.
2. A shipment's legs follow one another from its start to its delivery. A handover never resets the total, and the custodians' shares add up to it. Only quality staff can take excursion time away by recording custody.
3. Whichever copy saves a write, a shipment with missing data is never shown as within budget, and nor is one that has turned readings away for want of room.
4. Only quality staff release or reject a shipment, or set a product's limits.
5. Late data that changes the picture marks the decision for review. Nobody decides on figures that changed after they looked, or replaces a decision that they haven't seen, even in a race.
6. A custodian uploads and sees readings only for their own legs. Of anyone else's they learn only what their own leg's totals tell: when the nearest reading on each side of the leg was taken, and whether it was in range, if it's within the longest gap of the leg. The one exception is the shipment's quota: if it fills before their own leg does, the point at which they're refused tells them how many readings the others sent.
7. A reading or a decision, once accepted, is never changed or lost. No correction loses a reading or passes it to another custodian, even in a race with an upload.
8. A reading that's voided, or set aside for being before its leg's start or after its end, is kept but doesn't count. The figures are those that the shipment would have if it had never been sent, except that one which is set aside, out of range and not voided adds to `set_aside_out_of_range`.
9. The totals, the shares, the timelines and the report all agree with the readings that count. A timeline's excursions add up to the `excursion_seconds` of its shipment or its leg, and its gaps to the `unknown_seconds`. Each temperature that it shows is that of a reading which counts and is out of range.
10. Once the admin is told that a token has been revoked or replaced, nothing more is saved with it.
11. Every correction is made by quality staff, marks any decision for review, and stays on record unchanged.
12. A list never answers as if a filter that it was sent weren't there.
13. The whole report is exactly each product's report, one after another, whatever the page size.

## Other rules
- Times are kept in whole seconds, and a fraction is dropped. A time in the future or before 1970 is refused.
- A temperature is from -273.15 to 1000 °C, with at most two decimal places. One with more is refused, since rounding could bring it into range.
- A budget or a longest gap is at most 316,224,000 seconds, which is ten years of 366 days. The budget may be zero.
- An upload is accepted or refused whole. It may come after delivery, or after a decision.
- A repeat is a reading with the same leg, second and temperature. A reading that's set aside never moves to the next leg, even if that has the same custodian, who may upload it there too.
- Silence in transit isn't unknown time until there's further news, so the report shows none for a custodian who still holds a shipment and has sent nothing.
- A leg's totals can change with another custodian's reading. Take a range of 2 to 8 °C, a longest gap of 15 minutes, readings of 5 °C at minutes 0 and 5, and a handover at minute 10. If the next custodian's reading at minute 15 is 5 °C, the first has no excursion, and if it's 12 °C they have 300 seconds.
- The readings that make a stretch of time an excursion are the out-of-range ones beside any second of it. So a leg's part of an excursion can take a temperature from the nearest reading outside the leg, and a reading with a gap on both sides is in no excursion.
- In the report, custodians with the same excursion time and unknown time share a rank, and the ranks that they'd have taken are skipped, as in 1, 2, 2, 4.
- Handovers are recorded in order, each after the start of the leg that it ends, and none after delivery. The 403 for lowering a figure comes after every other refusal of a handover or a delivery. Any staff may record a delivery that drops unknown time.
- A correction is checked against the revision alone, which a handover or a delivery that changes no figure doesn't raise. So it can be saved on legs that its author didn't see, and `legs_before` then shows them.
- A correction's 400s come before its 409s. The exception is a leg that has been removed since the revision that the correction names, which gets 409 `stale_revision`. Once its body has been read, its fields are checked in the order `at`, `custodian_id`, `leg_id` and `readings`.
- A journey in transit has no end, so `insert_leg` may name any time after its start, up to now. The new leg may have the same custodian as the one before it.
- A reading that's named twice in one `void` or `restore` counts once, and an empty list gets 409 `nothing_to_correct`.
- `GET /legs` is in order of id, so an inserted leg is listed after those that were recorded before it.
- A list's 400 for its query comes after the 401 and the 403, and before a 404.
- "The picture" is a shipment's `assessment`: its limits, verdict, totals, two counts of out-of-range readings, `readings_refused` and `corrections`. Any change to it, for better or worse, raises the revision and marks a decision for review. That goes for a handover or a delivery too, and one that changes none of those marks nothing.
- Quality staff may release a shipment whatever its verdict, even in transit. The decision keeps the figures that it was made on, and doesn't change the verdict.
- A shipment keeps the limits that it started with, and has `has_old_limits` once they're out of date, until quality staff move it to the current ones.
- A decision that's marked for review still stands. Only a new decision clears the mark, and it may have the same outcome. Deciding doesn't raise the revision.
- Product names and shipment references are unique, compared exactly. A name or a reference has up to 100 characters, and a note up to 4,000.
- White space is Unicode's, and also the zero-width characters U+200B to U+200D, U+2060 and U+FEFF. A note may be blank. So may the `reference` filter, to find a blank reference that an earlier build stored.
- A shipment has at most 100 legs. An upload's body is at most 2 MB, and so is a correction's, with its reason.
- An upload that doesn't fit sets `readings_refused` whatever it holds, even if its readings are in range or would be set aside, and even if a smaller one would still fit. One that also has a bad reading gets 400, and changes nothing. Of uploads that have an `Idempotency-Key`, only the 409 which first sets `readings_refused` has the header `x-partly-done`, because that one saves the flag, though no reading. With no key, each of these 409s has it.
- A write whose token ends before its turn comes gets 401, however long ago it was sent. Ending a token waits for the writes that are being saved with it. A read that had already begun is still answered.
- An account's role never changes, and there's only one admin. The admin can't decide, but is trusted with issuing any account's token, and a decision that's made with one is recorded as that account's.
- Each copy asks the database about once a second, and `/healthz` is 503 once it has had no answer for 6 seconds. So a shorter outage may not show, and a copy that's too busy to get a connection for that long does.
