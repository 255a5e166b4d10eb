// Converts between a parcel's two forms. The rules have a number for each of the style's items, and
// the database and the ledger have a line for each color and size that's in it.
import ./ledger { Line }
import ./styles { Range }
import ./transfer { Parcel }
import ./values { Pieces }

// The parcel's lines, in the order of the style's colors and sizes.
pub fn from_parcel(range: Range, parcel: Parcel) -> List<Line> {
  require parcel.size == range.item_count()
  claim is_listed(range, parcel, result)

  var lines = List<Line>()
  for item, quantity in parcel {
    invariant every each, count in parcel {
      quantity_in(lines, range.color_of(each), range.size_of(each))
        == if each < item { count } else { 0 }
    }

    prove every each in 0..parcel.size {
      (range.color_of(each) == range.color_of(item) and range.size_of(each) == range.size_of(item))
        == (each == item)
    } by {
      styles.items_differ(range, each, item)
    }

    if quantity > 0 {
      lines.push(Line { color: range.color_of(item), size: range.size_of(item), quantity })
    }
  }

  lines
}

pub fn to_parcel(range: Range, lines: [Line]) -> Parcel {
  claim is_listed(range, result, lines)

  var parcel: Parcel = List.filled(range.item_count(), 0)
  for at, line in lines {
    invariant every done in lines[..at] {
      range.colors.has(done.color) and range.sizes.has(done.size)
    }

    invariant every each, count in parcel {
      quantity_in(lines[..at], range.color_of(each), range.size_of(each)) == count
    }

    item = range.item(line.color, line.size) else panic("a transfer has only its style's items")
    prove every each in 0..parcel.size {
      (range.color_of(each) == range.color_of(item) and range.size_of(each) == range.size_of(item))
        == (each == item)
    }

    parcel[item] += line.quantity
  }

  parcel
}

// Whether the lines have as many of each color and size as the parcel does, and nothing else.
pub spec fn is_listed(range: Range, parcel: [Pieces], lines: [Line]) -> Bool {
  parcel.size == range.colors.size * range.sizes.size
    and (every line in lines { range.colors.has(line.color) and range.sizes.has(line.size) })
    and every item, count in parcel {
      quantity_in(lines, range.color_of(item), range.size_of(item)) == count
    }
}

spec fn quantity_in(lines: [Line], color: Str, size: Str) -> Int {
  lines.sum(line => if line.color == color and line.size == size { line.quantity } else { 0 })
}
