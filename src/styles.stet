// Styles, with their colors, sizes and prices. A style in one color and size is an "item".
import error
import format
import json { Json }
import sql { Row }
import server/db { Page, Tx }
import server/http { Created, SignedIn }
import server/verbs { Verbs }
import ./access { Merchandiser }
import ./values { Added, Cents, Day, Name, Paging }

pub fn add_routes(edit router: http.Router<Text>) {
  router.change("POST /styles", add_style)
  router.read("GET /styles", list_styles)
  router.query("GET /styles/:style_id", show_style)
  router.change("PATCH /styles/:style_id", change_style)
}

// With the limit on stores, this bounds how long planning takes.
const max_items = 200

pub type Names = List<Name>
  where not it.is_empty() and Set.of(it).size == it.size,
    "must have at least one name, and none twice"

// This is fixed once the style is added, since the stock is recorded against it.
pub data Range is Json, Row { colors: Names, sizes: Names, core_sizes: Names }

pub fn Range.item_count(self) -> Size { @colors.size * @sizes.size }

// Items are numbered through the first color's sizes, then the second's, and so on.
pub fn Range.item(self, color: Str, size: Str) -> Size? {
  claim (result is not none)
    == (@colors.any(name => name == color) and @sizes.any(name => name == size))
  claim if result is some(item) {
    item < @colors.size * @sizes.size and @color_of(item) == color and @size_of(item) == size
  }

  row = try @colors.find_where(name => name == color)
  row * @sizes.size + (try @sizes.find_where(name => name == size))
}

// Fails with 400 unless a request's line is one of the style's items.
pub fn Range.check_line(self, color: Str, size: Str) {
  if @item(color, size) is none {
    fail error.bad_request("A line has a color or a size that the style doesn't come in.")
  }
}

pub fn Range.color_of(self, item: Size) -> Name { @colors[item / @sizes.size] }
pub fn Range.size_of(self, item: Size) -> Name { @sizes[item % @sizes.size] }
pub fn Range.is_core(self, item: Size) -> Bool { @core_sizes.has(@size_of(item)) }

// No two items have the same color and size, so a line or a row of stock is about just one.
pub proof fn items_differ(range: Range, a: Size, b: Size) {
  require a < range.colors.size * range.sizes.size, b < range.colors.size * range.sizes.size
  claim (range.color_of(a) == range.color_of(b) and range.size_of(a) == range.size_of(b))
    == (a == b)
}

// These may change as the season goes on.
pub data Terms is Json, Row {
  price_cents: Cents,
  leftover_cents: Cents,  // what a piece fetches if it's unsold when the season ends
  season_ends: Day,       // the last day of selling
}

pub data Style is Json, Row {
  id: Int,
  name: Name,
  range: format.Flat<Range>,
  terms: format.Flat<Terms>,
}

fn check_terms(terms: Terms) {
  if terms.leftover_cents > terms.price_cents {
    fail error.bad_request("leftover_cents can't be more than price_cents.")
  }
}

pub fn find(edit tx: Tx, id: Int) -> Style? { tx.find<Style>(access.styles(), id) }

data NewStyle is Json { name: Name, range: format.Flat<Range>, terms: format.Flat<Terms> }

fn add_style(merchandiser: Merchandiser, edit tx: Tx, new: NewStyle) -> Created<Added> {
  (range, terms) = (new.range.value, new.terms.value)
  check_terms(terms)
  if range.item_count() > max_items {
    fail error.bad_request("A style can have at most 200 pairs of a color and a size.")
  }

  if not range.core_sizes.all(size => range.sizes.has(size)) {
    fail error.bad_request("Each of core_sizes has to be in sizes.")
  }

  Created(
    tx.execute_one<Added>("""
      insert into {access.styles_to_change(merchandiser)}
        (name, colors, sizes, core_sizes, price_cents, leftover_cents, season_ends)
      values ({new.name}, {range.colors}::text[], {range.sizes}::text[], {range.core_sizes}::text[],
        {terms.price_cents}, {terms.leftover_cents}, {terms.season_ends})
      on conflict (name) do nothing returning *
      """)
      else fail error.conflict("Another style has that name.", code: "name_taken")
  )
}

fn list_styles(_: SignedIn<Text>, paging: Paging) -> Page<Style> {
  db.page<Style>(access.styles(), "id", paging.page())
}

fn show_style(_: SignedIn<Text>, edit tx: Tx, style_id: Int) -> Style {
  error.found(find(edit tx, style_id))
}

data Editable is Row { id: Int, terms: Terms }

fn change_style(merchandiser: Merchandiser, edit tx: Tx, style_id: Int, patch: http.Patch<Terms>) {
  styles = access.styles_to_change(merchandiser)
  style = error.found(tx.find<Editable>(styles, style_id))
  terms = patch.applied_to(style.terms)
  check_terms(terms)
  tx.save(styles, style, Editable { id: style_id, terms })
}
