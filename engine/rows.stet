// Many short lists in one allocation, so that going from one to the next stays in the cache.

pub type Rows<T: Plain> { starts: List<u32>, items: List<T> }

pub spec fn Rows.count(self) -> Int { @starts.size - 1 }

// A row's items, or none if there's no such row.
pub spec fn Rows.items_in(self, index: Int) -> [T] {
  if not (0 <= index < @count() and @starts[index] <= @starts[index + 1] <= @items.size) {
    return []
  }

  @items[@starts[index]..@starts[index + 1]]
}

pub fn Rows.of(rows: [List<T>]) -> Rows<T> {
  claim result.count() == rows.size
  claim every index, row in rows { identical(result.items_in(index), row) }

  var starts: List<u32> = [0], items = List<T>()
  for done, row in rows {
    invariant starts.size == done + 1 and starts[done] == items.size
    invariant every index in 0..done {
      starts[index] <= starts[index + 1] <= items.size
        and identical(items[starts[index]..starts[index + 1]], rows[index])
    }

    items.extend(row)
    starts.push(u32(items.size))
  }

  Rows { starts, items }
}

pub inline fn Rows.row(self, index: Size) -> [T] {
  claim identical(result, @items_in(index))

  @items[@starts[index]..@starts[index + 1]]
}
