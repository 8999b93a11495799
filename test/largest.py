#!/usr/bin/env python3
"""Takes the largest allowed shipment through two copies of the built server on one database."""
from concurrent.futures import FIRST_COMPLETED, ThreadPoolExecutor, wait

from served import ADMIN, at, call, enroll, running, slowest


def batch(minutes):
    """Every fourth reading is hot, so half of the time is an excursion, in the most spells."""
    return {"readings": [{"at": at(m), "celsius": 9 if m % 4 == 2 else 5} for m in minutes]}


def steady(minutes, celsius):
    return {"readings": [{"at": at(m), "celsius": celsius} for m in minutes]}


class Shipment:
    """A shipment that starts at minute 0, with its own product, quality staff and carrier."""

    def __init__(self, name, max_gap_seconds=900, budget_seconds=600):
        _, self.quality = enroll(f"Quality for {name}", "quality")
        self.carrier_id, self.carrier = enroll(f"Carrier of {name}", "custodian")
        self.limits = {"min_celsius": 2, "max_celsius": 8}
        self.limits |= {"max_gap_seconds": max_gap_seconds, "budget_seconds": budget_seconds}
        self.product = call(self.quality, "/products", {"name": name, "limits": self.limits}, 201)["id"]
        new = {"reference": name, "product_id": self.product, "custodian_id": self.carrier_id}
        id = call(self.quality, "/shipments", {**new, "started_at": at(0)}, 201)["id"]
        self.path = f"/shipments/{id}"
        self.legs = [call(self.carrier, "/legs")["items"][0]["id"]]

    def get(self, route=""):
        return call(self.quality, self.path + route)

    def post(self, route, body, status=200, copy=0):
        return call(self.quality, self.path + route, body, status, copy)

    def get_leg(self, index, route):
        return call(self.carrier, f"/legs/{self.legs[index]}{route}")

    def upload(self, index, body, status=200, copy=0):
        return call(self.carrier, f"/legs/{self.legs[index]}/readings", body, status, copy)

    def hand_over(self, minute, status=201):
        return self.post("/handovers", {"custodian_id": self.carrier_id, "at": at(minute)}, status)

    def release(self):
        standing = self.get()["standing"]
        seen = {"revision": standing["revision"], "replaces": standing["decision_id"]}
        self.post("/decisions", {"outcome": "released", **seen}, 201)
        return self.get()

    def correct(self, kind, status=201, **fields):
        revision = self.get()["standing"]["revision"]
        body = {**fields, "kind": kind, "revision": revision, "reason": "A mistake"}
        return self.post("/corrections", body, status)


def check_uploads(largest):
    """Leaves 99 legs, and readings for every minute up to 240,000. Returns a full leg's refusal."""
    # Three legs are long. The hundredth comes once all the readings are in.
    for minute in [100_000, 200_000, *range(250_000, 250_096)]:
        largest.legs.append(largest.hand_over(minute)["id"])

    # Bodies that are just under the size limit, sent to both copies at once, and each sent twice.
    def upload_part(turn):
        start = turn // 2 * 50_000
        return largest.upload(start // 100_000, batch(range(start, start + 40_000)), copy=turn % 2)["added"]

    with ThreadPoolExecutor(2) as pool:
        assert sum(pool.map(upload_part, range(10))) == 200_000
    for start in [40_000, 90_000]:
        largest.upload(0, batch(range(start, start + 10_000)))
    leg_is_full = largest.upload(0, batch([100_000]), 409)
    assert leg_is_full["code"] == "too_many_readings"
    for start in [140_000, 190_000]:
        largest.upload(1, batch(range(start, start + 10_000)))
    return leg_is_full


def check_revoking(largest):
    """Uploads queue for a shipment this large. None is saved once their token has been replaced."""
    with ThreadPoolExecutor(20) as pool:
        queued = [pool.submit(largest.upload, 2, batch([240_000 + i]), None, i % 2) for i in range(20)]
        wait(queued, return_when=FIRST_COMPLETED)
        new_token = call(ADMIN, f"/accounts/{largest.carrier_id}/token", {}, 201)["token"]
        at_the_ending = largest.get()
    assert largest.get() == at_the_ending
    statuses = [sent.result() for sent in queued]

    # This fills the shipment, and what it adds shows how many of those weren't saved.
    largest.carrier = new_token
    unsaved = largest.upload(2, batch(range(240_000, 250_000)))["added"] - (10_000 - 20)
    assert sorted(statuses) == [200] * (20 - unsaved) + [401] * unsaved, statuses


def check_limits(largest, leg_is_full):
    """It takes no more readings, and no leg after its hundredth. Leaves it delivered."""
    # The refusal is the same, so it doesn't say how many readings the other legs have.
    assert largest.upload(2, batch([250_000]), 409) == leg_is_full
    assert largest.upload(2, batch([249_999])) == {"added": 0, "repeated": 1, "set_aside": 0}

    largest.hand_over(250_096)
    assert largest.hand_over(250_097, 409)["code"] == "too_many_legs"
    largest.post("/delivery", {"at": at(250_100)})


def check_figures(largest):
    totals = largest.post("/adopt-limits", {})["assessment"]["totals"]
    minutes = {kind: seconds / 60 for kind, seconds in totals.items()}
    assert minutes == {"safe_seconds": 124_999, "excursion_seconds": 125_000, "unknown_seconds": 101}
    assert len(largest.get("/timeline")["excursions"]) == 62_500
    assert len(largest.get_leg(1, "/timeline")["excursions"]) == 25_000
    assert len(largest.get_leg(0, "/readings?limit=1000")["items"]) == 1000
    assert call(largest.quality, "/reports/budget-use")["items"][0]["excursion_seconds"] == 125_000 * 60


def check_decisions(largest):
    """Of the decisions that both copies get at once, and that replace the same one, just one is saved."""
    before = largest.get()
    decision = {"outcome": "rejected", "revision": before["standing"]["revision"], "note": "é" * 4000}
    decision["replaces"] = largest.post("/decisions", decision, 201)["id"]
    with ThreadPoolExecutor(20) as pool:
        sent = pool.map(lambda i: largest.post("/decisions", decision, None, i % 2), range(20))
        assert sorted(sent) == [201] + [409] * 19
    assert len(largest.get("/decisions")["items"]) == 2
    assert largest.get()["assessment"] == before["assessment"]


def check_custody_corrections(largest):
    """Custody is corrected with all 100 legs in place, and the figures end as they began."""
    before = largest.get()["assessment"]
    new_leg = {"custodian_id": largest.carrier_id, "at": at(250_097)}
    assert largest.correct("insert_leg", 409, **new_leg)["code"] == "too_many_legs"
    assert len(largest.correct("remove_leg", leg_id=largest.legs[50])["legs_before"]) == 100
    largest.correct("insert_leg", **new_leg)
    for minute in [150_000, 100_000]:
        largest.correct("move_start", leg_id=largest.legs[1], at=at(minute))
    assert largest.get()["assessment"] == {**before, "corrections": 4}


def check_voiding(largest):
    """Every reading is voided, in bodies that are just under the size limit, and some are restored."""
    legs = largest.legs
    for leg, first, end in [(0, 0, 100_000), (1, 100_000, 200_000), (2, 200_000, 250_000)]:
        for start in range(first, end, 47_000):
            minutes = range(start, min(start + 47_000, end))
            assert largest.correct("void", leg_id=legs[leg], **batch(minutes))["count"] == len(minutes)
    assert largest.get()["assessment"]["totals"]["unknown_seconds"] == 250_100 * 60
    assert all(item["voided"] for item in largest.get_leg(1, "/readings")["items"])

    largest.correct("restore", 413, leg_id=legs[0], **batch(range(48_000)))
    restored = largest.correct("restore", leg_id=legs[0], **batch(range(47_000)))
    assert largest.get()["assessment"]["out_of_range_readings"] == 47_000 / 4
    assert len(largest.get("/timeline")["excursions"]) == 47_000 / 4
    listed = call(largest.quality, f"/corrections/{restored['id']}/readings?limit=1000")
    assert len(listed["items"]) == 1000


def check_largest():
    """Each of these goes on from where the last left the shipment."""
    largest = Shipment("Insulin", max_gap_seconds=60, budget_seconds=3600)
    leg_is_full = check_uploads(largest)
    check_revoking(largest)
    check_limits(largest, leg_is_full)
    check_figures(largest)
    check_decisions(largest)
    check_custody_corrections(largest)
    check_voiding(largest)


def check_full_leg():
    """A released shipment turns a hot reading away, because its leg is full."""
    shipment = Shipment("Vaccine")
    for start in range(0, 100_000, 25_000):
        shipment.upload(0, steady(range(start, start + 25_000), 5))
    shipment.post("/delivery", {"at": at(99_999)})
    released = shipment.release()
    assert released["assessment"]["verdict"] == "within_budget"
    assert shipment.upload(0, steady([5], 5))["repeated"] == 1 and shipment.get() == released

    assert shipment.upload(0, steady([5], 30), 409)["code"] == "too_many_readings"
    assert [item["celsius"] for item in shipment.get_leg(0, "/readings?limit=9")["items"]] == [5] * 9
    found = shipment.get()
    assert found["assessment"]["verdict"] == "incomplete", found
    assert found["assessment"]["readings_refused"] is True
    assert list(found["assessment"]["totals"].values()) == [5_999_940, 0, 0]
    assert found["standing"]["revision"] == released["standing"]["revision"] + 1
    assert found["standing"]["needs_review"]

    released = shipment.release()
    shipment.upload(0, steady([5], 30), 409)
    assert shipment.get() == released and not released["standing"]["needs_review"]

    limits = {**shipment.limits, "budget_seconds": 6000}
    call(shipment.quality, f"/products/{shipment.product}/limits", limits, method="PUT")
    adopted = shipment.post("/adopt-limits", {})["assessment"]
    assert adopted["limits"]["budget_seconds"] == 6000 and adopted["verdict"] == "incomplete"

    # Voiding makes no room, and leaves the flag.
    assert shipment.correct("void", leg_id=shipment.legs[0], **steady(range(25_000), 5))["count"] == 25_000
    assert shipment.get()["assessment"]["readings_refused"] is True
    assert shipment.upload(0, steady([5], 6), 409)["code"] == "too_many_readings"


def check_long_timeline():
    """Both timelines of a full leg list its 25,000 excursions within ten seconds."""
    shipment = Shipment("Serum")
    for start in range(0, 100_000, 25_000):
        shipment.upload(0, batch(range(start, start + 25_000)))
    shipment.post("/delivery", {"at": at(99_999)})

    alike = {"seconds": 120, "lowest_celsius": 9, "highest_celsius": 9}
    excursions = [{"started_at": at(m - 1), "ended_at": at(m + 1), **alike} for m in range(2, 100_000, 4)]
    assert len(excursions) == 25_000
    for timeline in [shipment.get("/timeline"), shipment.get_leg(0, "/timeline")]:
        assert timeline == {"excursions": excursions, "gaps": []}
    assert slowest["timeline"] < 10


def check_lost_legs():
    """One copy gets a leg's first upload just as the other gives that leg away."""
    _, quality = enroll("Max", "quality")
    carrier_id, carrier = enroll("Night Owl", "custodian")
    courier_id, courier = enroll("Swift Bike", "custodian")
    for turn in range(40):
        new = {"reference": f"R-{turn}", "product_id": 1, "custodian_id": carrier_id}
        id = call(quality, "/shipments", {**new, "started_at": at(1)}, 201)["id"]
        leg = call(quality, f"/legs?shipment_id={id}")["items"][0]["id"]
        change = {"kind": "change_custodian", "leg_id": leg, "custodian_id": courier_id}
        body = {**change, "revision": 0, "reason": "A mistake"}
        with ThreadPoolExecutor(2) as pool:
            corrected = pool.submit(call, quality, f"/shipments/{id}/corrections", body, None)
            uploaded = pool.submit(call, carrier, f"/legs/{leg}/readings", batch([0]), None, 1)
        statuses = (corrected.result(), uploaded.result())
        holder, count = {(201, 404): (courier, 0), (409, 200): (carrier, 1)}[statuses]
        assert len(call(holder, f"/legs/{leg}/readings")["items"]) == count


try:
    with running(0), running(1):
        check_largest()
        check_full_leg()
        check_long_timeline()
        check_lost_legs()
finally:
    print("The slowest calls, in seconds:", slowest)
