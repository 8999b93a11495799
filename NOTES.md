# Notes

## Open questions
- **May quality staff release a shipment that's over budget, has gaps or is still in transit?** The spec only says who decides, so they may. The decision keeps the figures that it was made on, and the verdict isn't changed by it.
- **Do new limits apply to shipments that already exist?** Not by themselves, since that would rewrite the basis of past decisions. A shipment keeps the limits that it started with, and says so once they're out of date. Quality staff can move it to the current ones.
- **What if a handover or a delivery is dated before a reading that the outgoing custodian has already sent?** It's refused, since it would either discard that reading or charge it to someone else. So custody should be recorded before the readings that follow it.
- **Can a wrong reading or handover be corrected?** Not yet. Nothing is ever deleted, and quality staff can explain it in their decision's note.

## Rules that must always hold
1. The same readings give the same exposure, whatever order they arrive in and however often they're repeated.
2. A handover never resets the total, and the custodians' shares add up to it.
3. A shipment with missing data is never shown as within budget.
4. Only quality staff release or reject a shipment, or set a product's limits.
5. Late data that changes the picture marks the decision for review, and nobody decides on figures that changed after they looked.
6. A custodian uploads and sees readings only for their own legs.
7. A reading or a decision, once accepted, is never changed or lost.

## Other rules
- Times are kept in whole seconds, and a fraction is dropped. A time in the future or before 1970 is refused.
- A temperature is from -273.15 to 1000 °C, with at most two decimal places. One with more is refused, since rounding could bring it into range.
- A budget or a longest gap is at most ten years. The budget may be zero.
- An upload is accepted or refused whole. Each reading has to fall within its leg, counting both ends. Readings are still accepted after delivery and after a decision.
- A repeat is a reading with the same leg, second and temperature.
- A late reading can lower the excursion total, if it shows that a spell began later or ended sooner than was assumed.
- Handovers are recorded in order, each after the start of the leg that it ends, and none after delivery.
- "The picture" is a shipment's `assessment`: its limits, verdict, totals and number of out-of-range readings. Any change to it, for better or worse, raises the revision and marks a decision for review.
- A decision that's marked for review still stands. Only a new decision clears the mark, and it may have the same outcome.
- Product names and shipment references are unique, compared exactly. A name or a reference has up to 100 characters, and a note up to 4,000.
- A shipment has at most 100 legs and 250,000 readings, and a leg at most 100,000. An upload's body is at most 2 MB.
- An account's role never changes, and there's only one admin.
