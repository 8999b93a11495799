#!/usr/bin/env python3
"""Takes the largest allowed shipment through two copies of the built server on one database."""
from concurrent.futures import FIRST_COMPLETED, ThreadPoolExecutor, wait

from served import ADMIN, at, call, enroll, running, slowest


def batch(minutes):
    """Every fourth reading is hot, so half of the time is an excursion, in the most spells."""
    return {"readings": [{"at": at(m), "celsius": 9 if m % 4 == 2 else 5} for m in minutes]}


def correct(token, shipment, kind, status=201, **fields):
    revision = call(token, shipment)["standing"]["revision"]
    body = {**fields, "kind": kind, "revision": revision, "reason": "A mistake"}
    return call(token, f"{shipment}/corrections", body, status)


def check():
    _, quality = enroll("Quinn", "quality")
    carrier_id, carrier = enroll("Polar Freight", "custodian")
    limits = {"min_celsius": 2, "max_celsius": 8, "max_gap_seconds": 60, "budget_seconds": 3600}
    product = call(quality, "/products", {"name": "Insulin", "limits": limits}, 201)["id"]
    new = {"reference": "S-1", "product_id": product, "custodian_id": carrier_id}
    shipment = f"/shipments/{call(quality, '/shipments', {**new, 'started_at': at(0)}, 201)['id']}"

    def hand_over(minute, status=201):
        body = {"custodian_id": carrier_id, "at": at(minute)}
        return call(quality, f"{shipment}/handovers", body, status)

    def upload(leg, minutes, status=200, copy=0):
        return call(carrier, f"/legs/{leg}/readings", batch(minutes), status, copy)

    # Three long legs, and 96 short ones. The hundredth comes once all the readings are in.
    legs = [call(carrier, "/legs")["items"][0]["id"]]
    legs += [hand_over(minute)["id"] for minute in [100_000, 200_000, *range(250_000, 250_096)]]

    # Bodies that are just under the size limit, sent to both copies at once, and each sent twice.
    def upload_part(turn):
        start = turn // 2 * 50_000
        return upload(legs[start // 100_000], range(start, start + 40_000), copy=turn % 2)["added"]

    with ThreadPoolExecutor(2) as pool:
        assert sum(pool.map(upload_part, range(10))) == 200_000
    for start in [40_000, 90_000]:
        upload(legs[0], range(start, start + 10_000))
    leg_is_full = upload(legs[0], [100_000], 409)
    assert leg_is_full["code"] == "too_many_readings"
    for start in [140_000, 190_000]:
        upload(legs[1], range(start, start + 10_000))

    # Uploads queue for a shipment this large. None is saved once their token has been replaced.
    with ThreadPoolExecutor(20) as pool:
        queued = [pool.submit(upload, legs[2], [240_000 + i], None, i % 2) for i in range(20)]
        wait(queued, return_when=FIRST_COMPLETED)
        new_token = call(ADMIN, f"/accounts/{carrier_id}/token", {}, 201)["token"]
        at_the_ending = call(quality, shipment)
    assert call(quality, shipment) == at_the_ending
    statuses = [sent.result() for sent in queued]
    carrier = new_token
    unsaved = upload(legs[2], range(240_000, 250_000))["added"] - (10_000 - 20)
    assert sorted(statuses) == [200] * (20 - unsaved) + [401] * unsaved, statuses

    # The refusal is the same, so it doesn't say how many readings the other legs have.
    assert upload(legs[2], [250_000], 409) == leg_is_full
    assert upload(legs[2], [249_999]) == {"added": 0, "repeated": 1, "set_aside": 0}

    hand_over(250_096)
    assert hand_over(250_097, 409)["code"] == "too_many_legs"
    call(quality, f"{shipment}/delivery", {"at": at(250_100)})

    found = call(quality, f"{shipment}/adopt-limits", {})
    minutes = {kind: seconds / 60 for kind, seconds in found["assessment"]["totals"].items()}
    assert minutes == {"safe_seconds": 124_999, "excursion_seconds": 125_000, "unknown_seconds": 101}
    assert len(call(quality, f"{shipment}/timeline")["excursions"]) == 62_500
    assert len(call(carrier, f"/legs/{legs[1]}/timeline")["excursions"]) == 25_000
    assert len(call(carrier, f"/legs/{legs[0]}/readings?limit=1000")["items"]) == 1000
    assert call(quality, "/reports/budget-use")["items"][0]["excursion_seconds"] == 125_000 * 60
    decision = {"outcome": "rejected", "revision": found["standing"]["revision"], "note": "é" * 4000}
    decision["replaces"] = call(quality, f"{shipment}/decisions", decision, 201)["id"]

    # Of the decisions that both copies get at once, and that replace the same one, just one is saved.
    with ThreadPoolExecutor(20) as pool:
        sent = pool.map(lambda i: call(quality, f"{shipment}/decisions", decision, None, i % 2), range(20))
        assert sorted(sent) == [201] + [409] * 19
    assert len(call(quality, f"{shipment}/decisions")["items"]) == 2

    # Custody is corrected with all 100 legs in place, and ends as it began.
    new_leg = {"custodian_id": carrier_id, "at": at(250_097)}
    assert correct(quality, shipment, "insert_leg", 409, **new_leg)["code"] == "too_many_legs"
    assert len(correct(quality, shipment, "remove_leg", leg_id=legs[50])["legs_before"]) == 100
    correct(quality, shipment, "insert_leg", **new_leg)
    for minute in [150_000, 100_000]:
        correct(quality, shipment, "move_start", leg_id=legs[1], at=at(minute))
    assert call(quality, shipment)["assessment"] == {**found["assessment"], "corrections": 4}

    # Every reading is voided, in bodies that are just under the size limit, and some are restored.
    for leg, first, end in [(0, 0, 100_000), (1, 100_000, 200_000), (2, 200_000, 250_000)]:
        for start in range(first, end, 47_000):
            minutes = range(start, min(start + 47_000, end))
            voided = correct(quality, shipment, "void", leg_id=legs[leg], **batch(minutes))
            assert voided["count"] == len(minutes)
    assert call(quality, shipment)["assessment"]["totals"]["unknown_seconds"] == 250_100 * 60
    assert all(item["voided"] for item in call(carrier, f"/legs/{legs[1]}/readings")["items"])
    correct(quality, shipment, "restore", 413, leg_id=legs[0], **batch(range(48_000)))
    restored = correct(quality, shipment, "restore", leg_id=legs[0], **batch(range(47_000)))
    assert call(quality, shipment)["assessment"]["out_of_range_readings"] == 47_000 / 4
    assert len(call(quality, f"{shipment}/timeline")["excursions"]) == 47_000 / 4
    assert len(call(quality, f"/corrections/{restored['id']}/readings?limit=1000")["items"]) == 1000


def check_full_leg():
    """A released shipment turns a hot reading away, because its leg is full."""
    _, quality = enroll("Lee", "quality")
    carrier_id, carrier = enroll("Slow Boat", "custodian")
    limits = {"min_celsius": 2, "max_celsius": 8, "max_gap_seconds": 900, "budget_seconds": 600}
    product = call(quality, "/products", {"name": "Vaccine", "limits": limits}, 201)["id"]
    new = {"reference": "S-2", "product_id": product, "custodian_id": carrier_id}
    shipment = f"/shipments/{call(quality, '/shipments', {**new, 'started_at': at(0)}, 201)['id']}"
    leg = call(carrier, "/legs")["items"][0]["id"]
    readings = f"/legs/{leg}/readings"

    def upload(minutes, celsius, status=200):
        body = {"readings": [{"at": at(m), "celsius": celsius} for m in minutes]}
        return call(carrier, readings, body, status)

    def release():
        standing = call(quality, shipment)["standing"]
        decision = {"outcome": "released", "revision": standing["revision"]}
        call(quality, f"{shipment}/decisions", {**decision, "replaces": standing["decision_id"]}, 201)
        return call(quality, shipment)

    for start in range(0, 100_000, 25_000):
        upload(range(start, start + 25_000), 5)
    call(quality, f"{shipment}/delivery", {"at": at(99_999)})
    released = release()
    assert released["assessment"]["verdict"] == "within_budget"
    assert upload([5], 5)["repeated"] == 1 and call(quality, shipment) == released

    assert upload([5], 30, 409)["code"] == "too_many_readings"
    assert [item["celsius"] for item in call(carrier, f"{readings}?limit=9")["items"]] == [5] * 9
    found = call(quality, shipment)
    assert found["assessment"]["verdict"] == "incomplete", found
    assert found["assessment"]["readings_refused"] is True
    assert list(found["assessment"]["totals"].values()) == [5_999_940, 0, 0]
    assert found["standing"]["revision"] == released["standing"]["revision"] + 1
    assert found["standing"]["needs_review"]

    released = release()
    upload([5], 30, 409)
    assert call(quality, shipment) == released and not released["standing"]["needs_review"]

    call(quality, f"/products/{product}/limits", {**limits, "budget_seconds": 6000}, method="PUT")
    adopted = call(quality, f"{shipment}/adopt-limits", {})["assessment"]
    assert adopted["limits"]["budget_seconds"] == 6000 and adopted["verdict"] == "incomplete"

    # Voiding makes no room, and leaves the flag.
    mistaken = [{"at": at(m), "celsius": 5} for m in range(25_000)]
    assert correct(quality, shipment, "void", leg_id=leg, readings=mistaken)["count"] == 25_000
    assert call(quality, shipment)["assessment"]["readings_refused"] is True
    assert upload([5], 6, 409)["code"] == "too_many_readings"


def check_long_timeline():
    """Both timelines of a full leg list its 25,000 excursions within ten seconds."""
    _, quality = enroll("Kim", "quality")
    carrier_id, carrier = enroll("Long Haul", "custodian")
    limits = {"min_celsius": 2, "max_celsius": 8, "max_gap_seconds": 900, "budget_seconds": 600}
    product = call(quality, "/products", {"name": "Serum", "limits": limits}, 201)["id"]
    new = {"reference": "S-3", "product_id": product, "custodian_id": carrier_id}
    shipment = f"/shipments/{call(quality, '/shipments', {**new, 'started_at': at(0)}, 201)['id']}"
    leg = f"/legs/{call(carrier, '/legs')['items'][0]['id']}"
    for start in range(0, 100_000, 25_000):
        call(carrier, f"{leg}/readings", batch(range(start, start + 25_000)))
    call(quality, f"{shipment}/delivery", {"at": at(99_999)})

    alike = {"seconds": 120, "lowest_celsius": 9, "highest_celsius": 9}
    excursions = [{"started_at": at(m - 1), "ended_at": at(m + 1), **alike} for m in range(2, 100_000, 4)]
    assert len(excursions) == 25_000
    for token, path in [(quality, shipment), (carrier, leg)]:
        assert call(token, f"{path}/timeline") == {"excursions": excursions, "gaps": []}
    assert slowest["timeline"] < 10


def check_lost_legs():
    """One copy gets a leg's first upload just as the other gives that leg away."""
    _, quality = enroll("Max", "quality")
    carrier_id, carrier = enroll("Night Owl", "custodian")
    courier_id, courier = enroll("Swift Bike", "custodian")
    for turn in range(40):
        new = {"reference": f"R-{turn}", "product_id": 1, "custodian_id": carrier_id}
        id = call(quality, "/shipments", {**new, "started_at": at(1)}, 201)["id"]
        leg = call(quality, f"/legs?shipment_id={id}")["items"][0]["id"]
        change = {"kind": "change_custodian", "leg_id": leg, "custodian_id": courier_id}
        body = {**change, "revision": 0, "reason": "A mistake"}
        with ThreadPoolExecutor(2) as pool:
            corrected = pool.submit(call, quality, f"/shipments/{id}/corrections", body, None)
            uploaded = pool.submit(call, carrier, f"/legs/{leg}/readings", batch([0]), None, 1)
        statuses = (corrected.result(), uploaded.result())
        holder, count = {(201, 404): (courier, 0), (409, 200): (carrier, 1)}[statuses]
        assert len(call(holder, f"/legs/{leg}/readings")["items"]) == count


try:
    with running(0), running(1):
        check()
        check_full_leg()
        check_long_timeline()
        check_lost_legs()
finally:
    print("The slowest calls, in seconds:", slowest)
