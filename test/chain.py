#!/usr/bin/env python3
"""Runs a chain through the built server: stock it, plan, approve while the tills ring, and deliver.
Then give it a longer history and the longest curve, and plan and approve again. Last, do so while
the stores count their stock.

STORES sets the chain's size. The style always has the most items that one can have. SELL_OUTS
sets how many more times each item has sold out in that longer history.
"""
import collections
import concurrent.futures
import http.client
import os
import random
import select
import time

from client import TOKEN, call, count, day, every_page, record, serve, timed

STORES = int(os.environ.get("STORES", 40))
SELL_OUTS = int(os.environ.get("SELL_OUTS", 2))
LOOKS = 400 if STORES < 200 else 60  # enough to keep the server busy for a second or more
COLORS = [f"color {n}" for n in range(20)]
SIZES = [str(n) for n in range(28, 48, 2)]
CORE = SIZES[3:7]
ITEMS = [(color, size) for color in COLORS for size in SIZES]
rng = random.Random(1)


def shelf(store):
    _, stock = call("GET", f"/stores/{store}/styles/1")
    return collections.Counter({(i["color"], i["size"]): i["on_hand"] for i in stock["items"]})


def all_items(pieces):
    """Adds a 0 for each item that's left out, so that a count covers the whole style."""
    return {item: pieces[item] for item in ITEMS}


def stock_the_chain():
    for name in ["Jeans", "Chinos"]:
        call("POST", "/styles", {
            "name": name, "colors": COLORS, "sizes": SIZES, "core_sizes": CORE,
            "price_cents": 6000, "leftover_cents": 1500, "season_ends": day(40),
        })
    shelves = {}
    for n in range(STORES):
        details = {"name": f"store {n}", "parcel_cents": 900, "piece_cents": 60, "transit_days": 2}
        store = call("POST", "/stores", details)[1]["id"]
        pace = rng.choice([0, 1, 4, 12])
        delivered = {item: rng.randint(1, 6) for item in ITEMS}
        sold = {item: min(pieces, rng.randint(0, pace)) for item, pieces in delivered.items()}
        record(store, "delivery", delivered, -60)
        if any(sold.values()):
            record(store, "sale", sold, -20)
        shelves[store] = collections.Counter(delivered) - collections.Counter(sold)
    return shelves


def record_while_looking():
    """A till mustn't wait behind a crowd that's looking at stock, and each of those gets to look."""
    looks = [http.client.HTTPConnection("127.0.0.1", os.environ["PORT"]) for _ in range(LOOKS)]
    for look in looks:
        look.connect()
    for look in looks:
        look.request("GET", "/stores/1/styles/1", headers={"authorization": f"Bearer {TOKEN}"})
    sockets = [look.sock for look in looks]
    select.select(sockets, [], [])
    waiting = len(sockets) - len(select.select(sockets, [], [], 0)[0])
    timed("a till among them", lambda: record(1, "delivery", {ITEMS[0]: 1}, style=2))
    still_waiting = len(sockets) - len(select.select(sockets, [], [], 0)[0])
    assert all(look.getresponse().status == 200 for look in looks)
    assert still_waiting >= waiting * 0.85, f"the till waited for {waiting - still_waiting} looks"


def plan_while_delivering():
    """Stores take in the other style meanwhile, and neither they nor the plan may be turned away."""
    with concurrent.futures.ThreadPoolExecutor(1) as merchandiser:
        planned = merchandiser.submit(call, "POST", "/styles/1/plan")
        while not planned.done():
            record(rng.randint(1, STORES), "delivery", dict.fromkeys(ITEMS, 1), style=2)
        planned.result()


def plan_while_the_season_changes():
    """Slow plans overlap each other, and then a quick one that has nothing to propose."""
    plan = lambda: call("POST", "/styles/1/plan", expect=(201, 409))
    with concurrent.futures.ThreadPoolExecutor(3) as merchandisers:
        replies = list(merchandisers.map(lambda _: plan(), range(3)))
        left = [p["id"] for p in every_page("/proposals?status=proposed")]
        assert left and any(reply.get("proposal_ids") == left for _, reply in replies)

        slow = merchandisers.submit(plan)
        time.sleep(STORES / 2000)
        call("PATCH", "/styles/1", {"season_ends": day(1)})
        replies += [plan(), slow.result()]
    assert all(status == 201 or reply["code"] == "newer_plan" for status, reply in replies)
    assert not list(every_page("/proposals?status=proposed"))
    call("PATCH", "/styles/1", {"season_ends": day(40)})


def approve_while_selling(proposals, shelves):
    """Stores that these proposals leave alone go on selling, and no sale may be turned away."""
    busy = {p["to_store_id"] for p in proposals}
    busy |= {t["from_store_id"] for p in proposals for t in p["transfers"]}
    sales = [(store, item) for store in shelves if store not in busy for item in +shelves[store]]
    sales = rng.sample(sales, min(len(sales), 5 * STORES))
    with concurrent.futures.ThreadPoolExecutor(8) as tills:
        rung = [tills.submit(record, store, "sale", {item: 1}) for store, item in sales]
        for p in proposals:
            timed("approve", lambda: call("POST", f"/proposals/{p['id']}/approve"), 30)
        for sale in rung:
            sale.result()
    for store, item in sales:
        shelves[store][item] -= 1


def deliver(proposals, shelves):
    for donor in {t["from_store_id"] for p in proposals for t in p["transfers"]}:
        had = +shelves[donor]
        assert not any(count(donor, all_items(had)).values()), "a count found the pieces in a parcel"
        for slip in list(every_page(f"/stores/{donor}/packing-list")):
            receiver = slip["to_store_id"]
            call("POST", f"/stores/{donor}/transfers/{slip['id']}/send")
            call("POST", f"/stores/{receiver}/transfers/{slip['id']}/receive")
            for line in slip["lines"]:
                shelves[donor][line["color"], line["size"]] -= line["quantity"]
                shelves[receiver][line["color"], line["size"]] += line["quantity"]
        has = +shelf(donor)
        assert has == +shelves[donor]
        assert not has or all(has[item] for item in had if item[1] in CORE)
    for p in proposals:
        assert +shelf(p["to_store_id"]) == +shelves[p["to_store_id"]]


def sell_out_earlier(store):
    for n in range(SELL_OUTS):
        record(store, "delivery", dict.fromkeys(ITEMS, 1), -70 - 9 * n - store % 4)
        record(store, "sale", dict.fromkeys(ITEMS, 1), -68 - 9 * n)


def forecast_while_delivering(shelves):
    """Stores take in the same style meanwhile, and neither side may be turned away or held up."""
    forecast = {
        "enough_days": 120,
        "curve": [{"from": day(4 * n - 200), "percent": 50 + n * 37 % 200} for n in range(60)],
    }

    def work():
        trend = timed("trend", lambda: call("GET", "/styles/1/trend")[1], 30)
        assert len(trend["weeks"]) == 26 and any(week["percent"] for week in trend["weeks"])
        timed("set the forecast", lambda: call("POST", "/styles/1/forecast", forecast), 30)
        assert call("GET", "/styles/1/forecast")[1] == forecast
        timed("one store's demand, with a curve", lambda: shelf(1), 2)

    with concurrent.futures.ThreadPoolExecutor(1) as merchandiser:
        done = merchandiser.submit(work)
        while not done.done():
            store, item, began = rng.randint(1, STORES), rng.choice(ITEMS), time.monotonic()
            record(store, "delivery", {item: 1})
            assert time.monotonic() - began < 2, "a till was held up"
            shelves[store][item] += 1
        done.result()


def count_while_delivering(store, shelves):
    """Every item is missing or extra, and each has a delivery at the same time. None is lost."""
    counted = {item: rng.choice([0, 99_000]) for item in ITEMS}
    with concurrent.futures.ThreadPoolExecutor(4) as tills:
        rung = [tills.submit(record, store, "delivery", dict.fromkeys(ITEMS, 1)) for _ in range(8)]
        changes = timed("a count among deliveries", lambda: count(store, counted), 30)
        for delivery in rung:
            delivery.result()
    has = shelf(store)
    assert all(has[item] == shelves[store][item] + 8 + changes[item] for item in ITEMS)
    assert all(0 <= has[item] - counted[item] <= 8 for item in ITEMS)
    timed("a count", lambda: count(store, all_items(shelves[store])), 2)
    assert shelf(store) == shelves[store]


def while_counting(stores, shelves, work):
    """Stores find a piece of each item that they have, and lose it again. Nobody is turned away."""
    with concurrent.futures.ThreadPoolExecutor(1) as merchandiser:
        done = merchandiser.submit(work)
        while not done.done():
            store = rng.choice(stores)
            count(store, all_items(shelves[store] + collections.Counter(list(+shelves[store]))))
            count(store, all_items(shelves[store]))
        return done.result()


def plan_and_approve_while_counting(shelves):
    """The plan may see a count's extra pieces, so this approves a proposal that can't have them."""
    fullest = max(shelves, key=lambda store: len(+shelves[store]))
    _, plan = while_counting([fullest], shelves, lambda: call("POST", "/styles/1/plan"))
    proposals = (call("GET", f"/proposals/{number}")[1] for number in plan["proposal_ids"])
    p = next(p for p in proposals if fullest not in stores_in(p))
    others = list(shelves.keys() - stores_in(p))
    approve = lambda: timed("approve", lambda: call("POST", f"/proposals/{p['id']}/approve"), 30)
    while_counting(others, shelves, approve)
    deliver([p], shelves)


def stores_in(proposal):
    return {proposal["to_store_id"]} | {t["from_store_id"] for t in proposal["transfers"]}


def run():
    shelves = timed("stock", stock_the_chain)
    if STORES == 1000:
        extra = {"name": "one more", "parcel_cents": 0, "piece_cents": 0, "transit_days": 0}
        assert call("POST", "/stores", extra, (409,))[1]["code"] == "too_many_stores"
    timed("one store's demand", lambda: shelf(1))
    timed(f"{LOOKS} looks at once", record_while_looking)
    timed("plans that overlap", plan_while_the_season_changes)
    timed("plan", lambda: call("POST", "/styles/1/plan"))
    timed("plan again", plan_while_delivering)
    proposals = timed("list", lambda: list(every_page("/proposals?status=proposed")))
    transfers = [t for p in proposals for t in p["transfers"]]
    print(len(proposals), "proposals,", sum(len(t["lines"]) for t in transfers), "lines,",
          dict(collections.Counter(t["purpose"] for t in transfers)))
    assert len(proposals) >= 5
    assert all(t["extra_margin_cents"] > t["shipping_cents"] for t in transfers)
    approve_while_selling(proposals[:5], shelves)
    timed("deliver", lambda: deliver(proposals[:5], shelves))

    timed("a longer history", lambda: [sell_out_earlier(store) for store in shelves])
    forecast_while_delivering(shelves)
    _, plan = timed("plan, with a curve", lambda: call("POST", "/styles/1/plan"), 30)
    proposals = [call("GET", f"/proposals/{number}")[1] for number in plan["proposal_ids"][:3]]
    assert len(proposals) == 3
    approve_while_selling(proposals, shelves)
    timed("deliver", lambda: deliver(proposals, shelves))

    count_while_delivering(1, shelves)
    timed("plan and approve, among counts", lambda: plan_and_approve_while_counting(shelves))


serve(run)
