// Seasons of random trading, on the whole service.
import json
import keys
import random
import server/scenarios { day, kill, move_clock, start, wait }
import ./model { Chain, Movement, Verdict, colors, item_count, sizes }
import ./scenes {
  add_shirt, admin, approve_as, date, handle, open_store, plan_shirt, record, send_movements,
  with_server,
}

with scenarios
with Keys, keys.KeyChecks = scenes.test_keys()

// ## Against a plain model
// These trade on the server and on model.tests. That ties each margin and each approval to the
// movements, prices and days that were saved.
data Offered { id: Int, parcels: List<model.Parcel>, purposes: List<Text> }

// `seen` has each kind of thing that has happened, so that dull seasons can't pass.
type Season { chain: Chain, rng: random.Rng, open: List<Offered> = [], seen: Set<Text> = Set() }

fn Season.begin(seed: Int) -> Season {
  var season = Season { chain: Chain { stores: [], styles: [] }, rng: random.new(seed) }
  for store in 0..5 {
    _ = open_store("store {store}")
    season.chain.stores.push(model.Store { parcel_cents: 800, piece_cents: 50, transit_days: 2 })
    season.change_costs(store)
  }

  for style, core_sizes in [["S", "M"], ["XL", "M"]] {
    body = json.object()
      .put("name", "style {style}")
      .put("colors", colors)
      .put("sizes", sizes)
      .put("core_sizes", core_sizes)
      .put("price_cents", 0)
      .put("leftover_cents", 0)
      .put("season_ends", date(0))
    expect admin().post("/styles", body.finish()).status() == 201
    season.chain.styles.push(model.Style {
      core_sizes: core_sizes.map(size => copy size),
      price_cents: 0,
      leftover_cents: 0,
      last_day: 0,
    })

    season.change_terms(style)
    for store in 0..5 {
      delivered = List.filled_by(item_count, _ => max(season.rng.below(12) - 2, 0))
      sold = delivered.map(count => if season.rng.below(3) == 0 { count } else { 0 })
      season.record(style, store, "delivery", -5 - season.rng.below(20), delivered)
      season.record(style, store, "sale", -season.rng.below(5), sold)
    }
  }

  season
}

fn Season.change_costs(edit self, store: Int) {
  costs = model.Store {
    parcel_cents: @rng.below(4000),
    piece_cents: @rng.below(300),
    transit_days: @rng.below(15),
  }

  body = json.object()
    .put("parcel_cents", costs.parcel_cents)
    .put("piece_cents", costs.piece_cents)
    .put("transit_days", costs.transit_days)
  expect admin().patch("/stores/{store + 1}", body.finish()).status() == 204
  @chain.stores[store] = costs
}

fn Season.change_terms(edit self, style: Int) {
  edit terms = @chain.styles[style]
  terms.leftover_cents = @rng.below(1000)
  terms.price_cents = terms.leftover_cents + 300 + @rng.below(3000)
  terms.last_day = @chain.today + 5 + @rng.below(30)
  body = json.object()
    .put("price_cents", terms.price_cents)
    .put("leftover_cents", terms.leftover_cents)
    .put("season_ends", date(terms.last_day))
  expect admin().patch("/styles/{style + 1}", body.finish()).status() == 204
}

fn Season.change_forecast(edit self, style: Int) {
  edit terms = @chain.styles[style]
  terms.enough_days = 1 + @rng.below(30)
  terms.curve = []
  var from = @chain.today - 35
  for _ in 0..@rng.below(9) {
    from += 1 + @rng.below(16)
    terms.curve.push((from, max(@rng.below(300) - 50, 0)))
  }

  scenes.set_curve(terms.curve, terms.enough_days, style + 1)
}

// Adds movements to the model alone. `sign` and `sold` are what one piece does.
fn Chain.add(
  edit self,
  style: Int,
  store: Int,
  on: Int,
  counts: [Int],
  sign: Int,
  sold: Int = 0,
  is_delivery: Bool = false,
) {
  for item, count in counts {
    if count > 0 {
      @movements.push(Movement {
        style,
        store,
        item,
        day: on,
        change: sign * count,
        sold: sold * count,
        is_delivery,
      })
    }
  }
}

data SentLine is json.Json { color: Text, size: Text, quantity: Int }

fn Season.record(edit self, style: Int, store: Int, kind: Str, on: Int, counts: [Int]) {
  lines = List
    .filled_by(item_count, item => SentLine {
      color: colors[item / sizes.size],
      size: sizes[item % sizes.size],
      quantity: counts[item],
    })
    .filter(line => line.quantity > 0)
  if lines.is_empty() { return }

  var after = copy @chain
  match kind {
    "delivery" => after.add(style, store, on, counts, 1, is_delivery: true)
    "return" => after.add(style, store, on, counts, 1, sold: -1)
    "sale" => after.add(style, store, on, counts, -1, sold: 1)
    else => after.add(style, store, on, counts, -1)
  }

  is_short = after.shelves(style)[store].any(shelf => shelf.is_ever_short)
  body = json.object().put("kind", kind).put("day", date(on)).put("lines", lines)
  reply = admin().post("/stores/{store + 1}/styles/{style + 1}/movements", body.finish())
  expect reply.status() == if is_short { 409 } else { 204 }
  if not is_short and @chain.has_given_up(style, store) {
    @seen.add(
      if after.has_given_up(style, store) { "still barred after a {kind}" } else { "restocked" }
    )
  }

  if is_short { @seen.add("short") } else { @chain = after }
}

fn Season.trade(edit self) {
  var counts = List.filled(item_count, 0)
  counts[@rng.below(item_count)] = 1 + @rng.below(3)
  kind = ["delivery", "return", "sale", "sale", "write_off"][@rng.below(5)]
  on = @chain.today - max(@rng.below(16) - 8, 0)
  @record(@rng.below(2), @rng.below(5), kind, on, counts)
}

// Counts some items in any order, at a store that's at one end of a parcel if there is any. Most
// are within two pieces of what the building should have.
fn Season.count(edit self) {
  var style = @rng.below(2), store = @rng.below(5)
  if @rng.below(4) > 0 and @rng.choice(@chain.under_way) is some(parcel) {
    style = parcel.style
    store = if @rng.below(3) == 0 { parcel.to } else { parcel.from }
  }

  var items = List.filled_by(item_count, item => item), lines = List<(Int, Int)>()
  @rng.shuffle(edit items)
  for item in items[..1 + @rng.below(item_count)] {
    held = @chain.shelf(style, store, item).on_hand + @chain.packed(style, store, item)
    lines.push((item, max(held + [-9, -1, 0, 0, 0, 0, 1, 2][@rng.below(8)], 0)))
  }

  sent = lines
    .map(((item, counted)) => "{colors[item / sizes.size]} {sizes[item % sizes.size]} {counted}")
    .join(", ")
  reply = scenes.send_count(admin(), store + 1, sent, style + 1)
  changes = match @chain.count(style, store, lines) {
    :changes(found) => found
    :not_enough_stock => {
      expect reply.status() == 409 and reply.text_at("code") == "not_enough_stock"
      @seen.add("short of a parcel")
      return
    }
    :parcel_under_way(line_number, parcel_ids) => {
      expect reply.status() == 409 and reply.text_at("code") == "parcel_under_way"
      expect reply.text_at("error").starts_with("Line {line_number} ")
      expect parcel_ids.any(id => reply.contains("transfer {id},"))
      is_receiver = @chain.under_way.any(each => each.id == parcel_ids[0] and each.to == store)
      @seen.add(if is_receiver { "extra at a receiver" } else { "extra at a donor" })
      return
    }
  }

  again = scenes.send_count(admin(), store + 1, sent, style + 1)
  for at, change in changes {
    expect reply.int_at("lines.{at}.change") == change and again.int_at("lines.{at}.change") == 0
    if change != 0 {
      @seen.add(if change < 0 { "missing" } else { "extra" })
    }

    if @chain.packed(style, store, lines[at].0) > 0 { @seen.add("counted a parcel") }
  }
}

// Reads a proposal's parcels, and the figures that it shows for them.
fn read_proposal(id: Int) -> (List<model.Parcel>, List<Verdict>) {
  shown = json.parse(admin().get("/proposals/{id}").body)
  var parcels = List<model.Parcel>(), verdicts = List<Verdict>()
  for each in shown.at("transfers").items() {
    var counts = List.filled(item_count, 0)
    for line in each.at("lines").items() {
      color = colors.find(line.at("color").text()) else panic("a color")
      size = sizes.find(line.at("size").text()) else panic("a size")
      counts[color * sizes.size + size] += line.at("quantity").int()
    }

    parcels.push(model.Parcel {
      id: each.at("id").int(),
      style: shown.at("style_id").int() - 1,
      from: each.at("from_store_id").int() - 1,
      to: shown.at("to_store_id").int() - 1,
      counts,
    })

    verdicts.push(Verdict {
      purpose: each.at("purpose").text(),
      extra_margin_cents: each.at("extra_margin_cents").int(),
      shipping_cents: each.at("shipping_cents").int(),
    })
  }

  (parcels, verdicts)
}

fn Season.plan(edit self, style: Int) {
  @open.retain(each => each.parcels[0].style != style)
  for id in json.decode<List<Int>>(
    admin().post("/styles/{style + 1}/plan", "").json_at("proposal_ids")
  ) {
    (parcels, verdicts) = read_proposal(id)
    expect parcels[0].style == style and @chain.judge(parcels) == some(verdicts)
    @open.push(Offered { id, parcels, purposes: verdicts.map(each => each.purpose) })
  }
}

// The model says whether it's still allowed, so a valid proposal has to be approved.
fn Season.approve(edit self, offered: Offered) {
  reply = approve_as(admin(), offered.id)
  status = reply.status()
  verdicts = @chain.judge(offered.parcels) else {
    (style, to) = (offered.parcels[0].style, offered.parcels[0].to)
    is_barred = @chain.has_given_up(style, to) or not @chain.has_net_sale(style, to)
    expect status == 409 and (reply.text_at("code") == "cannot_receive") == is_barred
    expect reply.text_at("code") != "purpose_changed"
    @seen.add("outdated")
    return
  }

  if verdicts.map(each => each.purpose) != offered.purposes {
    expect status == 409 and reply.text_at("code") == "purpose_changed"
    @seen.add("outdated")
    return
  }

  expect status == 204 and read_proposal(offered.id) == (offered.parcels, verdicts)
  for verdict in verdicts { @seen.add(verdict.purpose) }
  if verdicts.size > 1 { @seen.add("several donors") }
  for at, parcel in offered.parcels {
    @chain.add(parcel.style, parcel.from, @chain.today, parcel.counts, -1)
    @chain.under_way.push(parcel)
    if verdicts[at].purpose == "clear_style" {
      movement_count = @chain.movements.size
      @chain.clearances.push(model.Clearance { parcel, day: @chain.today, movement_count })
    }
  }
}

fn Season.move_parcels(edit self) {
  for parcel in replace(edit @chain.under_way, []) {
    (action, store) = match (parcel.is_sent, @rng.below(4)) {
      (_, 0) => {
        @chain.under_way.push(parcel)
        continue
      }
      (true, _) => ("receive", parcel.to)
      (false, 1) => ("cancel", parcel.from)
      (false, _) => ("send", parcel.from)
    }

    expect handle(admin(), store + 1, action, parcel.id) == 204
    @seen.add(action)
    if action == "cancel" {
      @chain.clearances.retain(each => each.parcel.id != parcel.id)
    }

    if action == "send" {
      @chain.under_way.push(model.Parcel { ..parcel, is_sent: true })
    } else {
      @chain.add(parcel.style, store, @chain.today, parcel.counts, 1)
    }
  }
}

fn Season.compare_stock(self, style: Int) {
  (shelves, terms) = (@chain.shelves(style), @chain.styles[style])
  week = terms.hundredths(@chain.today + 1, @chain.today + 7)
  for store, items in shelves {
    shown = json.parse(admin().get("/stores/{store + 1}/styles/{style + 1}").body)
    for item, shelf in items {
      found = shown.at("items").item(item)
      expect [
        found.at("on_hand").int(),
        found.at("net_sold").int(),
        found.at("days_available").int(),
      ] == [shelf.on_hand, shelf.net_sold, shelf.days_available]
      expect found.at("weekly_demand").float()
        == (model.daily_demand(shelves, store, item, terms.enough_days) * F64(week)).round() / 100.0
    }
  }
}

fn Season.compare_trend(self, style: Int) {
  shown = json.parse(admin().get("/styles/{style + 1}/trend").body)
  for week in 0..26 {
    (found, first) = (shown.at("weeks").item(week), @chain.today - 182 + 7 * week)
    (net_sold, percent) = @chain.week(style, first)
    expect found.at("from").text() == date(first) and found.at("net_sold").int() == net_sold
    expect found.at("percent").opt_int() == percent
  }
}

// Returns the kinds of thing that happened.
fn play_season(seed: Int, has_forecasts: Bool, has_counts: Bool = false) -> Set<Text> {
  var season = Season.begin(seed)
  for round in 0..12 {
    season.plan(round % 2)
    for _ in 0..5 { season.trade() }
    if season.rng.below(3) == 0 { season.change_costs(season.rng.below(5)) }
    if season.rng.below(3) == 0 { season.change_terms(season.rng.below(2)) }
    if has_forecasts and season.rng.below(2) == 0 { season.change_forecast(round % 2) }

    // Some proposals are approved at once, and others days later.
    for offered in replace(edit season.open, []) {
      if season.rng.below(3) == 0 { season.open.push(offered) } else { season.approve(offered) }
    }

    if has_counts {
      for _ in 0..3 { season.count() }
    }

    days = season.rng.below(3)
    move_clock(day * days)
    season.chain.today += days
    season.move_parcels()
    season.compare_stock(round % 2)
  }

  season.compare_stock(0)
  for style in 0..2 { season.compare_trend(style) }
  season.seen
}

test "stock, demand, margins and approvals all agree with a plain model" {
  set_time_limit(5m)
  var seen = Set<Text>()
  for seed in 0..6 { with_server(() => seen.add_all(play_season(seed, false))) }
  expect seen.keys().sorted() == [
    "cancel",
    "clear_style",
    "complete_core_sizes",
    "outdated",
    "receive",
    "restocked",
    "send",
    "several donors",
    "short",
    "still barred after a delivery",
    "still barred after a return",
    "still barred after a sale",
  ]
}

test "they still agree while the forecasts keep changing" {
  set_time_limit(5m)
  var seen = Set<Text>()
  for seed in 6..12 { with_server(() => seen.add_all(play_season(seed, true))) }
  for kind in ["cancel", "clear_style", "complete_core_sizes", "outdated", "receive"] {
    expect seen.has(kind)
  }
}

test "they still agree while the stores keep counting" {
  set_time_limit(5m)
  var seen = Set<Text>()
  for seed in 12..18 {
    with_server(() => seen.add_all(play_season(seed, seed % 2 == 0, true)))
  }

  for kind in [
    "missing",
    "extra",
    "counted a parcel",
    "short of a parcel",
    "extra at a receiver",
    "extra at a donor",
    "cancel",
    "receive",
  ] {
    expect seen.has(kind)
  }
}

// ## The chain's totals
// These need no model. The server is restarted each day.
const shirt_sizes: [Str] = ["S", "M", "L", "XL"]
const store_count = 5

// Reads a count for each of `shirt_sizes` from a list of lines or of items.
fn by_size(list: json.Node, field: Str) -> List<Int> {
  var found = List.filled(shirt_sizes.size, 0)
  for line in list.items() {
    found[shirt_sizes.find(line.at("size").text()) else panic("a size")] += line.at(field).int()
  }

  found
}

fn on_hand(store_id: Int) -> List<Int> {
  by_size(json.parse(admin().get("/stores/{store_id}/styles/1").body).at("items"), "on_hand")
}

// What's on the shelves, and in the parcels that the stores are expecting.
fn chain_total() -> List<Int> {
  var total = List.filled(shirt_sizes.size, 0)
  for store_id in 1..=store_count {
    for size, count in on_hand(store_id) { total[size] += count }
    expected = json.parse(admin().get("/stores/{store_id}/incoming").body)
    for slip in expected.at("items").items() {
      for size, count in by_size(slip.at("lines"), "quantity") { total[size] += count }
    }
  }

  total
}

// Approves a proposal, and returns whether that worked. Either way no store's core sizes are
// broken.
fn approve_and_watch(id: Int) -> Bool {
  before = List.filled_by(store_count, at => on_hand(at + 1))
  status = approve_as(admin(), id).status()
  expect status is 204 | 409
  for at, had in before {
    has = on_hand(at + 1)
    if status == 409 { expect has == had }
    expect has.sum() == 0 or [0, 1, 2].all(core => had[core] == 0 or has[core] > 0)
  }

  status == 204
}

fn move_some_parcels(edit rng: random.Rng) {
  for store_id in 1..=store_count {
    expected = json.parse(admin().get("/stores/{store_id}/incoming").body)
    for slip in expected.at("items").items() {
      (id, donor) = (slip.at("id").int(), slip.at("from_store_id").int())
      if slip.at("status").text() == "sent" {
        expect handle(admin(), store_id, "receive", id) == 204
      } else if rng.below(4) > 0 {
        expect handle(admin(), donor, if rng.below(4) == 0 { "cancel" } else { "send" }, id) == 204
      }
    }
  }
}

test "over a season, only deliveries and sales change the chain's totals" {
  set_time_limit(5m)
  var rng = random.new(each(1, 2, 3))
  with_server(() => {
    add_shirt()
    var total = List.filled(shirt_sizes.size, 0), approved = 0
    for store_id in 1..=store_count {
      _ = open_store("store {store_id}")
      for size, name in shirt_sizes {
        delivered = 1 + rng.below(12)
        sold = if rng.below(3) == 0 { delivered } else { rng.below(2) }
        record(store_id, "delivery", "blue {name} {delivered}", "2027-02-01")
        if sold > 0 { record(store_id, "sale", "blue {name} {sold}", "2027-02-20") }

        total[size] += delivered - sold
      }
    }

    for _ in 0..6 {
      ids = json.decode<List<Int>>(plan_shirt())
      for _ in 0..3 {
        size = rng.below(shirt_sizes.size)
        sale =
          send_movements(admin(), 1 + rng.below(store_count), "sale", "blue {shirt_sizes[size]} 1")
        if sale.status() == 204 { total[size] -= 1 } else { expect sale.status() == 409 }
      }

      approved += ids.count(id => approve_and_watch(id))
      move_some_parcels(edit rng)
      expect chain_total() == total
      kill()
      wait(day)
      start([])
    }

    expect approved > 0
  })
}
