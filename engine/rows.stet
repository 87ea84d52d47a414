// Many short lists in one allocation, so that going from one to the next stays in the cache.

pub type Rows<T: Plain> { starts: List<u32>, items: List<T> }

pub fn Rows.of(rows: [List<T>]) -> Rows<T> {
  var starts: List<u32> = [0], items = List<T>()
  for row in rows {
    items.extend(row)
    starts.push(u32(items.size))
  }

  Rows { starts, items }
}

pub inline fn Rows.row(self, index: Size) -> [T] { @items[@starts[index]..@starts[index + 1]] }
