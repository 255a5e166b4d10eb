#!/usr/bin/env python3
"""Runs the busiest donor that the limits allow through the built server: it has a parcel of 200 lines
for each of the other 999 stores. Every route that reads those parcels, or their movements, has to
answer within its limits, before they're sent and after.

NAME_LENGTH sets how many characters each color and size has. Approving that many proposals takes
minutes, so the parcels are written straight to the database, unless APPROVE is set.
"""
import os
import subprocess

from client import call, count, day, every_page, record, serve, timed

NAME_LENGTH = int(os.environ.get("NAME_LENGTH", 100))
COLORS = [f"{n:02}".rjust(NAME_LENGTH, "c") for n in range(20)]
SIZES = [f"{n:02}".rjust(NAME_LENGTH, "s") for n in range(10)]
ITEMS = [(color, size) for color in COLORS for size in SIZES]


def every_item(number, first=None, last=None):
    """Gives each item this number, unless the first or the last has its own."""
    numbers = dict.fromkeys(ITEMS, number)
    if first is not None:
        numbers[ITEMS[0]] = first
    if last is not None:
        numbers[ITEMS[-1]] = last
    return numbers


def donor_counts(counted, status=200):
    return timed("count", lambda: count(1, counted, status), 20)


def open_stores():
    call("POST", "/styles", {
        "name": "Jeans", "colors": COLORS, "sizes": SIZES, "core_sizes": SIZES[3:7],
        "price_cents": 4000, "leftover_cents": 1000, "season_ends": day(30),
    })
    for n in range(1000):
        details = {"name": f"store {n}", "parcel_cents": 800, "piece_cents": 50, "transit_days": 2}
        call("POST", "/stores", details)
    record(1, "delivery", every_item(5000), -29)


def plan_and_approve():
    for store in range(2, 1001):
        record(store, "delivery", every_item(2), -29)
        record(store, "sale", every_item(2), -1)
    _, plan = timed("plan", lambda: call("POST", "/styles/1/plan"))
    assert len(plan["proposal_ids"]) == 999
    for number in plan["proposal_ids"]:
        call("POST", f"/proposals/{number}/approve")


def write(statements):
    """Leaves out the database's checks, which are most of the time that this would take."""
    tables = ["transfer", "transfer_line", "movement", "stock"]
    off, on = ("".join(f"alter table {table} {to} trigger user;" for table in tables)
               for to in ["disable", "enable"])
    script = f"set constraints all immediate; {off} {statements}; {on} analyze {', '.join(tables)}"
    subprocess.run(["psql", "-qX", os.environ["DATABASE_URL"], "-c", script], check=True)


def write_parcels():
    write(f"""
        insert into proposal (style_id, to_store_id, status)
        select 1, id, 'approved' from store where id > 1 order by id;
        insert into transfer (proposal_id, style_id, from_store_id, to_store_id, status, purpose,
          extra_margin_cents, shipping_cents)
        select id, 1, 1, to_store_id, 'approved', 'complete_core_sizes', 1158621, 20800
        from proposal order by id;
        insert into transfer_line
        select id, row_number() over (partition by id), color, size, 2 from transfer, stock;
        insert into movement
          (style_id, store_id, color, size, day, kind, change, net_sold, account_id, transfer_id)
        select 1, 1, color, size, '{day(0)}', 'transfer_out', -2, 0, 1, transfer_id from transfer_line;
        update stock set on_hand = on_hand - 2 * 999, days_available = 30, last_day = '{day(0)}',
          spell_ends = array[date '{day(1)}' - date '1970-01-01']
    """)


def use_the_other_routes():
    """Parcel 1 is canceled, and parcel 2 is received."""
    slips = timed("packing list", lambda: list(every_page("/stores/1/packing-list?limit=100")))
    assert [len(slip["lines"]) for slip in slips] == [200] * 999
    for path in ["/stores/1/styles/1", "/stores/1/styles/1/movements?limit=100", "/stores/2/incoming",
                 "/proposals?limit=20", "/styles/1/trend"]:
        timed(path, lambda: call("GET", path))
    timed("delivery", lambda: record(1, "delivery", every_item(1), -29))
    timed("sale", lambda: record(1, "sale", every_item(1), 0))
    for path in ["/styles/1/plan", "/stores/1/transfers/1/cancel", "/stores/1/transfers/2/send",
                 f"/stores/{slips[1]['to_store_id']}/transfers/2/receive"]:
        timed(path, lambda: call("POST", path))


def run():
    timed("stores", open_stores)
    timed("parcels", plan_and_approve if os.environ.get("APPROVE") else write_parcels)
    assert donor_counts(every_item(5000, first=4990)) == every_item(0, first=-10)
    assert donor_counts(every_item(5001)) == every_item(1, first=11)
    assert donor_counts(every_item(5000, last=2 * 999 - 1), 409) == "not_enough_stock"
    use_the_other_routes()

    write("update transfer set status = 'sent' where status = 'approved'")
    on_hand = 5001 - 2 * 998
    assert donor_counts(every_item(on_hand, last=on_hand + 1), 409) == "parcel_under_way"
    assert donor_counts(every_item(on_hand - 1)) == every_item(-1)


serve(run)
