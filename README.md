# Excursion Budget Monitor

Chilled medicine can only spend so long outside its safe temperatures. This HTTP service adds up that time for each shipment, across all of the carriers and warehouses that handle it, so that quality staff can decide whether to release it. It keeps its data in Postgres.

Quality staff give each product its **limits**: a safe range of temperatures, the longest acceptable gap between readings, and a **budget**, which is the total time that it may spend out of range. Each spell out of range is an **excursion**.

A **custodian** is a company that holds a shipment, and their turn with it is a **leg**. A leg ends with a handover to the next custodian, or with the delivery. Custodians upload the temperature **readings** of their own legs, which may arrive late, repeated or out of order.

From those, the service works out the shipment's **assessment**. That has its totals of safe, excursion and unknown time, and a **verdict** on whether it kept within its budget. The shipment's **revision** is a number that goes up whenever its assessment changes.

Quality staff release or reject a shipment, and name the revision that they looked at. If the assessment changes afterward, their decision is marked for review. They can also correct mistakes in the legs or the readings, and each correction stays on record.

## Trying it

You need Stet, curl 7.82 or later, and Postgres 14 or later installed. Run this from the project's top. It builds the server, and starts it on 127.0.0.1:8080 with a new, empty database. Its log goes to tmp/server.log.

```sh
stet build
export ADMIN_TOKEN=$(openssl rand -hex 16)
DATA=$(mktemp -d) kit/bin/with-database tmp/main > tmp/server.log 2>&1 &
until curl -sf -o /dev/null 127.0.0.1:8080/healthz; do sleep 1; done
```

Then go on in the same shell. A shipment is released, and a late reading shows that it shouldn't have been.

```sh
post() { curl -s "127.0.0.1:8080$2" -H "Authorization: Bearer $1" --json "$3"; echo; }
get() { curl -s "127.0.0.1:8080$2" -H "Authorization: Bearer $1"; echo; }

# The admin, who is account 1, adds a member of quality staff and a carrier.
post "$ADMIN_TOKEN" /accounts '{"name": "Quinn", "role": "quality"}'
post "$ADMIN_TOKEN" /accounts '{"name": "Polar Freight", "role": "custodian"}'
QUINN=$(post "$ADMIN_TOKEN" /accounts/2/token '{}' | cut -d'"' -f4)
POLAR=$(post "$ADMIN_TOKEN" /accounts/3/token '{}' | cut -d'"' -f4)

# The carrier has a shipment of insulin for half an hour, and sends one safe reading.
post "$QUINN" /products '{"name": "Insulin", "limits":
  {"min_celsius": 2, "max_celsius": 8, "max_gap_seconds": 900, "budget_seconds": 600}}'
post "$QUINN" /shipments '{"reference": "S-1", "product_id": 1, "custodian_id": 3,
  "started_at": "2026-05-01T08:00:00Z"}'
post "$POLAR" /legs/1/readings '{"readings": [{"at": "2026-05-01T08:15:00Z", "celsius": 5}]}'
post "$QUINN" /shipments/1/delivery '{"at": "2026-05-01T08:30:00Z"}'

# It's within_budget, at revision 2, so Quinn releases it.
get "$QUINN" /shipments/1
post "$QUINN" /shipments/1/decisions '{"outcome": "released", "revision": 2}'

# A late reading makes it over_budget, with 900 seconds of excursion, and marks the release.
post "$POLAR" /legs/1/readings '{"readings": [{"at": "2026-05-01T08:20:00Z", "celsius": 11.5}]}'
get "$QUINN" '/shipments?needs_review=true'

# The report charges those 900 seconds to the carrier.
get "$QUINN" /reports/budget-use

# This stops the server and its database.
kill $!
```

## Running it on your own database

Set `ADMIN_TOKEN` to a secret of at least 16 bytes, and give the server your database's address:

    DATABASE_URL=postgres://app@localhost/excursions tmp/main

It creates its own tables, and several copies can share one database. It listens on 127.0.0.1:8080, unless you set `HOST` or `PORT`, and `HOSTS` lists the names that it answers to. Before you replace an earlier build, read "Upgrading" below. NOTES.md lists the rules that must always hold, and the smaller ones that this page leaves out.

## How time is counted

Loggers start early and run on, so a reading from before its leg's start or after its end is **set aside**, whichever was recorded first. One that's exactly at either end counts. One that's set aside is kept, and listed with `set_aside` true. If it's out of range it adds to the assessment's `set_aside_out_of_range`, and it has no bearing on any other figure. A handover or a delivery that would lower `excursion_seconds` or `out_of_range_readings` gets 403 unless it's from quality staff.

A reading that quality staff have **voided** is kept too, and listed with `voided` true. It bears on no figure at all, so voiding can leave unknown time. If it's sent again it's a repeat, and stays voided.

A shipment's other readings form one series, whoever sent them. The time between two neighboring readings is:

- **unknown,** all of it, if they're more than `max_gap_seconds` apart
- otherwise an **excursion,** if either is out of range, since we can't tell when the limit was crossed
- otherwise **safe.** Both ends of the range are safe.

The time from the start to the first reading, and from the last reading to delivery, is judged the same way by that one reading. If readings of one instant disagree, one that's out of range counts. Each second is charged to the custodian who held the shipment then. In transit, time is counted up to the latest reading or handover (`assessed_until`), and any of it after the last reading is unknown.

The verdict is `over_budget` once the excursions add up to more than the budget. It's `within_budget` if they don't, the shipment is delivered, none of its time is unknown, and it has never run out of room. Otherwise it's `incomplete`.

That way of counting has two limits to be aware of:

- **Readings name no logger, so in-range ones close to a bad one shorten its excursion.** With 5 °C at minutes 0 and 20, -20 °C at minute 10 is 1,200 seconds of excursion. Add 5 °C one second either side of it, from any logger, and it's 2 seconds. `out_of_range_readings` and the timeline still show it.
- **A leg with no readings can count as safe,** if it lies between others' readings that are within the longest gap of each other. With a longest gap of hours, a whole stop on a loading dock could pass that way.

**A leg has room for 100,000 readings, and a shipment for 250,000,** counting those that are set aside or voided. At a reading a minute, a leg fills in 69 days. An upload that doesn't fit gets 409 `too_many_readings`, and none of it is stored. From then on the assessment has `readings_refused` true, so the shipment can never be `within_budget`. The first such refusal raises the revision, and marks a decision for review.

## Timelines

A shipment's timeline lists its `excursions` and `gaps` in time order, each with `started_at`, `ended_at` and `seconds`. An excursion also has `lowest_celsius` and `highest_celsius`, the extremes of the out-of-range readings that make that time an excursion.

A leg's timeline has the same form, and covers just that leg's time. A spell that runs over a handover is cut there, and each part has its own seconds and temperatures. A part with no length isn't listed.

**A custodian is only shown the temperatures of their own readings,** from any of their legs. If only someone else's make the time an excursion, both are null. Staff are shown the extremes of everyone's.

## Corrections

Quality staff can correct a shipment at any stage. They send the `revision` that they saw, a `reason` of 1 to 4,000 characters, and one `kind` with its fields.

| `kind` | Fields | Effect |
|-|-|-|
| `move_start` | `leg_id`, `at` | Moves that handover, or the shipment's start |
| `move_delivery` | `at` | Moves the delivery |
| `undo_delivery` | | Puts the shipment back in transit |
| `insert_leg` | `custodian_id`, `at` | Adds a missed handover. The new leg takes the rest of the leg that `at` falls in |
| `remove_leg` | `leg_id` | The leg before takes its time |
| `change_custodian` | `leg_id`, `custodian_id` | Gives the leg to that custodian |
| `void`, `restore` | `leg_id`, `readings` as in an upload | Voids or restores those readings, skipping any that already are |

Readings never change legs, and which are set aside follows the corrected times. The assessment's `corrections` counts them, so each raises the revision by one and marks a decision. None clears `readings_refused`.

A refused correction changes nothing. A missing or stray field, a future time, an account that isn't a custodian, a leg that isn't the shipment's or a reading that the leg doesn't hold gets 400. The 409 codes, in order of precedence, are:

1. `stale_revision`.
2. `not_delivered`: there's no delivery to move or undo.
3. `first_leg`: it can't be removed.
4. `leg_has_readings`: a leg with any readings, even voided or set aside, can't be removed or change custodian.
5. `out_of_order`: a leg would last less than a second, or an inserted one begin outside the journey.
6. `too_many_legs`.
7. `nothing_to_correct`: nothing would change.

The record has `id`, `kind` and its fields, `reason`, `corrected_by`, `corrected_at`, the `revision` that it was made on, and `legs_before`, in time order. An `insert_leg` also has the new `leg_id`. A `void` or a `restore` has `count`, the number of readings that it changed, in place of `readings`.

## Routes

Send `Authorization: Bearer TOKEN`. An account's role is `custodian`, `staff` or `quality`, and `ADMIN_TOKEN` is the admin. "Staff" below means anyone but a custodian. Times are RFC 3339. A list takes `limit` and `after`, and returns `items` and `next`. An empty `after` means the first page. A filter with an empty value, or any name that the list doesn't take, gets 400 with that name as `field`. Other routes ignore their query. A write may carry an `Idempotency-Key`.

A name, a reference or a reason that's nothing but white space gets 400 with its `field`. So does a NUL in one of those, in a `note` or in the `reference` filter. Other text is kept exactly as sent.

| Route | Who | Body or query |
|-|-|-|
| `POST /accounts` | Admin | `name`, `role` |
| `POST`, `DELETE /accounts/:id/token` | Admin | Replaces or revokes the account's one token |
| `GET /accounts`, `/products`, `/products/:id` | Staff | |
| `POST /products` | Quality | `name`, `limits` |
| `PUT /products/:id/limits` | Quality | `min_celsius`, `max_celsius`, `max_gap_seconds`, `budget_seconds` |
| `POST /shipments` | Staff | `reference`, `product_id`, `custodian_id`, `started_at` |
| `POST /shipments/:id/handovers` | Staff | `custodian_id`, `at`. Returns the new leg |
| `POST /shipments/:id/delivery` | Staff | `at`. Returns the last leg |
| `GET /shipments` | Staff | `?product_id`, `verdict`, `needs_review`, `has_old_limits` |
| `GET /shipments/:id` | Staff | Its `assessment`, and its `standing` with quality staff |
| `GET /shipments/:id/timeline` | Staff | Each excursion and each gap |
| `POST /shipments/:id/adopt-limits` | Quality | Assesses it again by the product's current limits |
| `POST /shipments/:id/decisions` | Quality | `outcome` (`released` or `rejected`), the `revision` that they saw, the `standing.decision_id` that they saw as `replaces` (left out or null if there was none), and an optional `note`. It gets 409 `stale_revision`, or else `stale_decision`, if those aren't current |
| `GET /shipments/:id/decisions` | Staff | Each decision, with the assessment that it was made on |
| `POST /shipments/:id/corrections` | Quality | `revision`, `reason`, `kind` and its fields. Returns the record |
| `GET /shipments/:id/corrections` | Staff | Each correction, oldest first |
| `GET /corrections/:id/readings` | Staff | The readings that it voided or restored, by `at` and then `celsius` |
| `GET /legs` | Staff, or a custodian for their own | `?shipment_id`, `reference` |
| `GET /legs/:id/readings` | Staff, or its custodian | |
| `GET /legs/:id/timeline` | Staff, or its custodian | Each excursion and each gap during that leg |
| `POST /legs/:id/readings` | Its custodian | `readings`, each with `at` and `celsius`. Returns how many were `added` and `repeated`, and how many of those added are `set_aside` |
| `GET /reports/budget-use` | Staff | `?product_id`. Ranks each product's custodians by excursion time, and then by unknown time. With no filter it's each product's report in turn, in order of id |
| `GET /healthz` | Anyone | 200, or 503 within 10 seconds of the database becoming unreachable. It's 200 again within 10 seconds of its return |

## Upgrading

When you upgrade from a build that had no corrections, stop every old copy. One that's still running gets 500 for any write that adds a reading or changes a leg or a figure, and stores nothing, so send that again to a new copy. The timelines that it shows can still be wrong, since it counts readings that are voided or from before their leg. It won't start again once the tables have changed.

An upgrade assesses nothing again. So if an old copy was left running before the database began to refuse its writes, it may have stored wrong figures for any shipment that it wrote to and that has a voided or set-aside reading. No other shipment is affected. The figures stay wrong until the shipment is next assessed, as after a new reading or a correction. `POST /shipments/:id/adopt-limits` assesses one again, by its product's current limits, and marks any decision if the figures change.

## What's proved, and what's only tested

The proofs are about the functions that work out the figures and apply the rules. What the server does around them is only tested:

- It has to load the right readings, legs, limits and latest decision, with no reading twice.
- It has to know which readings are voided, which legs have readings, and which readings a caller may see.
- It has to assess a shipment again after each change, count each correction, and set `readings_refused` when an upload doesn't fit.
- It has to save the results, and write the replies and the report.

**These are proved** of the totals and the timelines, in src/timeline.stet, src/exposure.stet, src/extremes.stet, src/promises.stet and src/privacy.stet. In this list, a reading is one that counts, so it's neither set aside nor voided.

- The totals, and each leg's share, count exactly the seconds that "How time is counted" describes. The shares add up to the totals, and the verdict follows that section's rule.
- The order of the readings and their repeats make no difference to the totals, the shares or the verdict.
- A handover can't change the excursion total or the verdict, unless it changes which readings count.
- A shipment that went longer than the acceptable gap without a reading is never within budget.
- A delivered shipment with a reading out of range has some excursion or unknown time. That may be as little as a second, so it can still be within budget.
- A shipment's timeline, or a leg's, lists exactly its excursions and gaps, in order and with none split in two. They add up to the totals, or to that leg's share.
- An excursion's temperatures are the lowest and the highest of the out-of-range readings that cause it, among those that the caller may see. If there are none, both are null.
- A leg's totals and timeline reveal no temperature that the caller may not see. Of other readings, they reveal at most the time and whether it was in range. Even that is only for those taken during the leg, and the nearest on each side if it's within the longest gap.

**These are proved** of the assessment and the rules for review, in src/setting_aside.stet and src/standing.stet:

- Any change to the assessment marks a decision for review, and no later change clears the mark.
- A decision is accepted if it names the current revision and the latest decision, and refused otherwise. A stale revision is reported first.
- A reading counts unless it's outside its leg or voided. One from outside its leg changes no figure but `set_aside_out_of_range`, and a voided one changes none.
- `out_of_range_readings` is the number of out-of-range readings that count, and `set_aside_out_of_range` is the number that are set aside and not voided. A new one of either kind always marks a decision, even if it moves no total.
- An assessment with `readings_refused` is never within budget, and setting that flag marks a decision.
- The same readings in another order never mark a decision.
- A rise in `corrections` raises the revision by one and marks a decision, whatever happens to the other figures.

**These are proved** of any accepted correction to custody, in src/journey.stet:

- Each leg that has readings is still there, with the same custodian.
- The first leg is still first, each leg lasts at least a second, there are at most 100, and something has changed. The last three are checked on every correction, which is refused if it breaks one.

Which corrections are accepted, and that each has the effect given under "Corrections", are only tested.

**The database checks these** on every write, and the top of src/database.stet names each of its rules:

- Readings, decisions, corrections and the readings that those list are never changed or deleted.
- Each shipment has legs that follow one another up to its delivery. A leg that has readings can't be removed or change custodian.
- Each leg's totals add up to its length, the legs' shares add up to the shipment's totals, and the verdict follows from those. So a shipment that's undelivered, has unknown time or has `readings_refused` isn't stored as within budget. That flag is never cleared.
- A decision is by quality staff, on the shipment's current figures. Any change to those raises the revision, and the review mark agrees with the latest decision.
- A correction is by quality staff, and is counted in its shipment's `corrections`, which is one of those figures.
- A transaction that adds a reading, or changes a leg or a figure, has read the table of voided readings. No build from before corrections does. This goes for one of your own in psql too.

The database doesn't check that the totals or the out-of-range counts are the ones that the readings give, or that the legs and the voided readings are as the corrections say.

**These are only tested:**

- What's stored and shown agrees with the readings. src/agreement.tests takes random mixes of uploads, handovers, deliveries, new limits, decisions and corrections through the server, with the real quotas and with small ones. After each step it compares the totals, shares, timelines (the shipment's, and each leg's as staff and its custodian see it), decisions, corrections, review marks and report with a plain model's (src/model.tests). It also races thirteen pairs of changes, each in a few orders.
- A journey has the same figures whether its custody or its readings are recorded first, which src/agreement.tests tries on random journeys. Only quality staff can lower them by recording custody.
- A corrected journey has the figures and the report of one that was recorded that way from the outset, which src/agreement.tests tries on random corrections.
- An upload that races the loss of its leg gets 404, or else the correction is refused (src/journey.tests, and across two real servers in test/largest.py).
- Each refusal for want of room sets `readings_refused`, even in a race or through a fault (src/quotas.tests). Quality staff who race never replace a decision unseen (src/decisions.tests).
- A database from an earlier build opens with the same figures and marks, and with any blank text that it has (src/upgrade.tests).
- An old copy stores no wrong figure. src/old_copies.tests sends random writes as one would, and slow/old_copies.py, which is run by hand, uses the real builds. It also shows that a build with corrections keeps working through the upgrade.
- No reply tells a custodian more of another's readings than rule 6 in NOTES.md allows. src/secrets.tests compares what they're sent by each route, for three pairs of uploads. It doesn't cover how long a reply takes, or that rule's exception for the quota.
- Nothing is saved with a token after it has ended. src/revoking.tests tries each route that writes, with a slow body and in a race.
- No list ignores a filter, which src/lists.tests tries on every route.
- The whole report is each product's in turn, at any page size (src/reports.tests). It takes at most three times as long as those do on 24,000 shipments (test/whole_report.py, which needs psql).
- `/healthz` follows a database that refuses connections, drops them or goes silent (src/health.tests).
- Text is refused as "Routes" describes, and otherwise kept as sent (src/texts.tests).
- Callers have to sign in, and each role can use only its own routes, and change only what they allow. The report ranks custodians as described. A write that's retried after a fault or a crash is saved once.
- The server copes with the largest allowed shipment and a full leg, which test/largest.py uploads, corrects and gets the timelines of through two copies of the built server.

To run the proofs and then the tests, use `stet prove --thorough` and `stet test --thorough --scripts`.
