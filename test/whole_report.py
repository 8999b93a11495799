#!/usr/bin/env python3
"""Pages through the whole report of a large database, and compares it with each product's."""
import os
import subprocess
import time

from served import ADMIN, call, enroll, running

CUSTODIANS = 50


def sql(statements):
    command = ["psql", os.environ["DATABASE_URL"], "--quiet", "--no-psqlrc", "--command", statements]
    subprocess.run(command, check=True, stdout=subprocess.DEVNULL)


def add_shipments(count, product_ids):
    """Each has three legs of an hour, and no readings. The routes would take minutes."""
    sql(f"""
        select setseed(0);
        insert into product select id, id, 2, 8, 900, 600
        from generate_series({product_ids[0]}, {product_ids[-1]}) id;
        alter table shipment disable trigger user;
        alter table leg disable trigger user;
        with added as (
          insert into shipment (reference, product_id, delivered_at, assessed_until, unknown_seconds,
            min_celsius, max_celsius, max_gap_seconds, budget_seconds)
          select gen_random_uuid(), {product_ids[0]} + floor(random() * {len(product_ids)}),
            to_timestamp(10800), to_timestamp(10800), 10800, 2, 8, 900, 600
          from generate_series(1, {count}) returning id)
        insert into leg (shipment_id, custodian_id, started_at, ended_at, unknown_seconds)
        select id, 2 + floor(random() * {CUSTODIANS}), to_timestamp(t), to_timestamp(t + 3600), 3600
        from added, generate_series(0, 7200, 3600) t order by id;
        alter table shipment enable trigger user;
        alter table leg enable trigger user
        """)


def rows_of(query):
    rows, after = [], ""
    while after is not None:
        page = call(ADMIN, f"/reports/budget-use?{query}&after={after}")
        rows, after = rows + page["items"], page.get("next")
    return rows


def timed(queries):
    began = time.monotonic()
    rows = [row for query in queries for row in rows_of(query)]
    return rows, time.monotonic() - began


def compare(products, limit):
    """Other scripts run beside this one, so it goes by the best of three turns."""
    parts, whole = [], []
    for _ in range(3):
        expected, seconds = timed(f"product_id={id + 1}&limit={limit}" for id in range(products))
        parts.append(seconds)
        rows, seconds = timed([f"limit={limit}"])
        whole.append(seconds)
        assert rows == expected and len(rows) > 9000
    print(f"{len(rows)} rows, {limit} a page: {min(whole):.2f} s whole, {min(parts):.2f} s by product")
    assert min(whole) <= 3 * min(parts)


with running():
    for n in range(CUSTODIANS):
        enroll(f"Custodian {n}", "custodian")
    add_shipments(24_000, range(1, 201))
    compare(products=200, limit=100)

    # It mustn't depend on Postgres's statistics, on where the pages end, or on the products' sizes.
    sql("analyze account, product, shipment, leg")
    for limit in [100, 37]:
        compare(products=200, limit=limit)
    add_shipments(500, range(201, 1201))
    compare(products=1200, limit=100)
