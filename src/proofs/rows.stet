// Why a merge or an update has just the right products and values.
part of rows

// The number that a pick stands for. Those of `second` are numbered on from the last of `first`.
spec fn picked(first: Packed, second: Packed, pick: Int) -> Int {
  if pick < first.size { first.number(pick) } else { second.number(pick - first.size) }
}

spec fn is_picked(numbers: Packed, first: Packed, second: Packed, picks: [u32]) -> Bool {
  numbers.size == picks.size
    and every at, pick in picks { numbers.number(at) == picked(first, second, pick) }
}

spec fn survives(older: Rows, dropped: [Int], newer: Rows, row: Int) -> Bool {
  not dropped.has(row) and not newer.has_id(older.ids.number(row))
}

// The picks are the surviving rows before `older_end` and the newer ones before `newer_end`. Their
// identifiers rise, and are below those of all the rows that are left.
spec fn is_merged_up_to(
  picks: [u32],
  older: Rows,
  dropped: [Int],
  newer: Rows,
  older_end: Int,
  newer_end: Int,
) -> Bool {
  size = older.ids.size
  (every at, pick in picks {
    id = picked(older.ids, newer.ids, pick)
    (if pick < size {
      pick < older_end and survives(older, dropped, newer, pick)
    } else {
      pick < size + newer_end
    })
      and (every lower in 0..at { picked(older.ids, newer.ids, picks[lower]) < id })
      and (older_end >= size or id < older.ids.number(older_end))
      and (newer_end >= newer.ids.size or id < newer.ids.number(newer_end))
  })
    and (every row in 0..older_end {
      not survives(older, dropped, newer, row) or any pick in picks { pick == row }
    })
    and (every row in 0..newer_end {
      any pick in picks { pick == size + row }
    })
}

proof fn picked_rows_are_merged(
  merged: Rows,
  older: Rows,
  dropped: [Int],
  newer: Rows,
  picks: [u32],
) {
  require older.is_sound(merged.columns.size), newer.is_sound(merged.columns.size)
  require is_merged_up_to(picks, older, dropped, newer, older.ids.size, newer.ids.size)
  require is_picked(merged.ids, older.ids, newer.ids, picks)
  require every at, values in merged.columns {
    is_picked(values, older.columns[at], newer.columns[at], picks)
  }

  claim merged.is_sound(merged.columns.size)
  claim every cell: Cell {
    merged.has(cell)
      == (newer.has(cell) or (not newer.has_id(cell.id) and older.has_kept(dropped, cell)))
  }
}

// Each row picks its change, if that's among the first `end`, and otherwise picks itself.
spec fn is_updated_up_to(picks: [u32], rows: Rows, changes: Rows, end: Int) -> Bool {
  size = rows.ids.size
  picks.size == size
    and (every row, pick in picks {
      pick == row
        or (size <= pick < size + end and changes.ids.number(pick - size) == rows.ids.number(row))
    })
    and every at in 0..end {
      any pick in picks { pick == size + at }
    }
}

proof fn picked_columns_are_updated(
  after: Rows,
  before: Rows,
  columns: [Int],
  changes: Rows,
  picks: [u32],
  cell: Cell,
) {
  require before.is_sound(after.columns.size),
    changes.is_sound(columns.size),
    are_distinct(columns, after.columns.size)
  require after.ids == before.ids, is_updated_up_to(picks, before, changes, changes.ids.size)
  require every at, column in columns {
    is_picked(after.columns[column], before.columns[column], changes.columns[at], picks)
  }

  require every column, values in after.columns {
    columns.has(column) or values == before.columns[column]
  }

  claim after.has(cell)
    == if is_changed(columns, changes, cell) {
      is_change(columns, changes, cell)
    } else {
      before.has(cell)
    }

  size = before.ids.size
  if columns.find(cell.column) is some(at) {
    prove every row, pick in picks {
      after.has_at(row, cell)
        == if pick < size {
          before.has_at(row, cell)
        } else {
          changes.has_at(pick - size, Cell { ..cell, column: at })
        }
    }

    prove every row, pick in picks { (pick >= size) == changes.has_id(before.ids.number(row)) }
    prove is_change(columns, changes, cell) == changes.has(Cell { ..cell, column: at })
  }
}
