#!/usr/bin/env python3
"""Runs the busiest donor that the limits allow through the built server: it has a parcel of 200 lines
for each of the other 999 stores. Every route that reads those parcels, or their movements, has to
answer within its limits, before they're sent and after.

NAME_LENGTH sets how many characters each color and size has. Approving that many proposals takes
minutes, so the parcels are written straight to the database, unless APPROVE is set.
"""
import os
import subprocess

from client import call, day, every_page, serve, timed

NAME_LENGTH = int(os.environ.get("NAME_LENGTH", 100))
COLORS = [f"{n:02}".rjust(NAME_LENGTH, "c") for n in range(20)]
SIZES = [f"{n:02}".rjust(NAME_LENGTH, "s") for n in range(10)]
ITEMS = [(color, size) for color in COLORS for size in SIZES]


def record(store, kind, quantity, offset):
    lines = [{"color": c, "size": s, "quantity": quantity} for c, s in ITEMS]
    body = {"kind": kind, "day": day(offset), "lines": lines}
    call("POST", f"/stores/{store}/styles/1/movements", body)


def count(counted, status=200):
    """The donor counts every item. Returns the changes, or the refusal's code."""
    lines = [{"color": c, "size": s, "counted": n} for (c, s), n in zip(ITEMS, counted)]
    send = lambda: call("POST", "/stores/1/styles/1/count", {"lines": lines}, (status,))
    _, reply = timed("count", send, 20)
    return reply.get("code") or [line["change"] for line in reply["lines"]]


def open_stores():
    call("POST", "/styles", {
        "name": "Jeans", "colors": COLORS, "sizes": SIZES, "core_sizes": SIZES[3:7],
        "price_cents": 4000, "leftover_cents": 1000, "season_ends": day(30),
    })
    for n in range(1000):
        details = {"name": f"store {n}", "parcel_cents": 800, "piece_cents": 50, "transit_days": 2}
        call("POST", "/stores", details)
    record(1, "delivery", 5000, -29)


def plan_and_approve():
    for store in range(2, 1001):
        record(store, "delivery", 2, -29)
        record(store, "sale", 2, -1)
    _, plan = timed("plan", lambda: call("POST", "/styles/1/plan"))
    assert len(plan["proposal_ids"]) == 999
    for number in plan["proposal_ids"]:
        call("POST", f"/proposals/{number}/approve")


def write(statements):
    """Leaves out the database's checks, which are most of the time that this would take."""
    tables = ["transfer", "transfer_line", "movement", "stock"]
    off, on = ("".join(f"alter table {table} {to} trigger user;" for table in tables)
               for to in ["disable", "enable"])
    script = f"set constraints all immediate; {off} {statements}; {on} analyze {', '.join(tables)}"
    subprocess.run(["psql", "-qX", os.environ["DATABASE_URL"], "-c", script], check=True)


def write_parcels():
    write(f"""
        insert into proposal (style_id, to_store_id, status)
        select 1, id, 'approved' from store where id > 1 order by id;
        insert into transfer (proposal_id, style_id, from_store_id, to_store_id, status, purpose,
          extra_margin_cents, shipping_cents)
        select id, 1, 1, to_store_id, 'approved', 'complete_core_sizes', 1158621, 20800
        from proposal order by id;
        insert into transfer_line
        select id, row_number() over (partition by id), color, size, 2 from transfer, stock;
        insert into movement
          (style_id, store_id, color, size, day, kind, change, net_sold, account_id, transfer_id)
        select 1, 1, color, size, '{day(0)}', 'transfer_out', -2, 0, 1, transfer_id from transfer_line;
        update stock set on_hand = on_hand - 2 * 999, days_available = 30, last_day = '{day(0)}',
          spell_ends = array[date '{day(1)}' - date '1970-01-01']
    """)


def use_the_other_routes():
    """Parcel 1 is canceled, and parcel 2 is received."""
    slips = timed("packing list", lambda: list(every_page("/stores/1/packing-list?limit=100")))
    assert [len(slip["lines"]) for slip in slips] == [200] * 999
    for path in ["/stores/1/styles/1", "/stores/1/styles/1/movements?limit=100", "/stores/2/incoming",
                 "/proposals?limit=20", "/styles/1/trend"]:
        timed(path, lambda: call("GET", path))
    timed("delivery", lambda: record(1, "delivery", 1, -29))
    timed("sale", lambda: record(1, "sale", 1, 0))
    for path in ["/styles/1/plan", "/stores/1/transfers/1/cancel", "/stores/1/transfers/2/send",
                 f"/stores/{slips[1]['to_store_id']}/transfers/2/receive"]:
        timed(path, lambda: call("POST", path))


def run():
    timed("stores", open_stores)
    timed("parcels", plan_and_approve if os.environ.get("APPROVE") else write_parcels)
    assert count([4990] + [5000] * 199) == [-10] + [0] * 199
    assert count([5001] * 200) == [11] + [1] * 199
    assert count([5000] * 199 + [2 * 999 - 1], 409) == "not_enough_stock"
    use_the_other_routes()

    write("update transfer set status = 'sent' where status = 'approved'")
    on_hand = 5001 - 2 * 998
    assert count([on_hand] * 199 + [on_hand + 1], 409) == "parcel_under_way"
    assert count([on_hand - 1] * 200) == [-1] * 200


serve(run)
