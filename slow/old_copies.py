#!/usr/bin/env python3
"""Leaves real copies of earlier builds running through an upgrade, and writes through each.

It builds them from git's history, which the gate may not have. From the project's top:

    stet build
    DATA=$(mktemp -d) PORT=8080 PROGRAM=tmp/main kit/bin/with-database slow/old_copies.py
"""
import subprocess
import sys
import tempfile
from contextlib import ExitStack

sys.path.insert(0, "test")
from served import at, call, enroll, running

NEW = 0
BEFORE_CORRECTIONS = {1: "ae698d2", 2: "8e52300", 3: "512592e"}
WITH_CORRECTIONS = {4: "7ab15fe"}
BUILDS = BEFORE_CORRECTIONS | WITH_CORRECTIONS

# Each write, and the safe and unknown seconds that it leaves.
WRITES = {
    "readings": (60, 2640),
    "handovers": (0, 2700),
    "delivery": (0, 2700),
    "adopt-limits": (0, 2700),
}


def built(commit, folder):
    subprocess.run(f"git archive {commit} | tar -x -C {folder}", shell=True, check=True)
    subprocess.run(["stet", "build", "--dev", "-o", "main"], cwd=folder, check=True)
    return f"{folder}/main"


def readings(minutes):
    return {"readings": [{"at": at(minute), "celsius": 5} for minute in minutes]}


def ship(copy, write):
    new = {"reference": f"{copy} {write}", "product_id": 1, "custodian_id": carrier_id}
    id = call(quality, "/shipments", {**new, "started_at": at(0)}, 201, copy)["id"]
    leg = call(quality, f"/legs?shipment_id={id}", copy=copy)["items"][0]["id"]
    call(carrier, f"/legs/{leg}/readings", readings([0, 15, 30, 45]), copy=copy)
    if write == "readings":
        call(quality, f"/shipments/{id}/delivery", {"at": at(45)}, copy=copy)
    return id, leg


def check(copy, write, id, leg):
    shipment = f"/shipments/{id}"
    void = {"kind": "void", "leg_id": leg, **readings([15, 30]), "reason": "A mistake"}
    void["revision"] = call(quality, shipment)["standing"]["revision"]
    call(quality, f"{shipment}/corrections", void, 201)

    def everything():
        paths = [shipment, f"/legs?shipment_id={id}", f"/legs/{leg}/readings"]
        return [call(quality, path) for path in paths]

    request = {
        "readings": (carrier, f"/legs/{leg}/readings", readings([1])),
        "handovers": (quality, f"{shipment}/handovers", {"custodian_id": carrier_id, "at": at(45)}),
        "delivery": (quality, f"{shipment}/delivery", {"at": at(45)}),
        "adopt-limits": (quality, f"{shipment}/adopt-limits", {}),
    }[write]
    before = everything()
    status = call(*request, None, copy)
    if copy in BEFORE_CORRECTIONS:
        assert status == 500 and everything() == before, (BUILDS[copy], write, status, everything())
        status = call(*request, None, NEW)

    found = call(quality, shipment)["assessment"]
    assert status in (200, 201) and found["verdict"] == "incomplete", (BUILDS[copy], write, status)
    assert (found["totals"]["safe_seconds"], found["totals"]["unknown_seconds"]) == WRITES[write]


with ExitStack() as stack:
    shipments = []
    for copy, commit in BUILDS.items():
        folder = stack.enter_context(tempfile.TemporaryDirectory())
        stack.enter_context(running(copy, built(commit, folder)))
        if not shipments:
            _, quality = enroll("Quinn", "quality", copy)
            carrier_id, carrier = enroll("Polar Freight", "custodian", copy)
            limits = {"min_celsius": 2, "max_celsius": 8, "max_gap_seconds": 900, "budget_seconds": 600}
            call(quality, "/products", {"name": "Insulin", "limits": limits}, 201, copy)
        shipments += [(copy, write, *ship(copy, write)) for write in WRITES]

    stack.enter_context(running(NEW))
    for shipment in shipments:
        check(*shipment)
print("No old copy stored a wrong figure.")
