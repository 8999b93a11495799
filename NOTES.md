# Notes

## Open questions
- **May quality staff release a shipment that's over budget, has gaps or is still in transit?** The spec only says who decides, so they may. The decision keeps the figures that it was made on, and the verdict isn't changed by it.
- **Do new limits apply to shipments that already exist?** Not by themselves, since that would rewrite the basis of past decisions. A shipment keeps the limits that it started with, and says so once they're out of date. Quality staff can move it to the current ones.
- **What if a handover or a delivery is dated before a reading that the outgoing custodian has already sent?** It's refused, since it would either discard that reading or charge it to someone else. So custody should be recorded before the readings that follow it.
- **Can a wrong reading or handover be corrected?** Not yet. Nothing is ever deleted, and quality staff can explain it in their decision's note.

## Rules that must always hold
1. The same readings give the same exposure, whatever order they arrive in and however often they're repeated.
2. A handover never resets the total, and the custodians' shares add up to it.
3. A shipment with missing data is never shown as within budget.
4. Only quality staff release or reject a shipment, or set a product's limits.
5. Late data that changes the picture marks the decision for review, and nobody decides on figures that changed after they looked.
6. A custodian uploads and sees readings only for their own legs.
7. A reading or a decision, once accepted, is never changed or lost.
