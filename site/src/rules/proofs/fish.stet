// The rules for sensing and for news, as they stand partway through `sense`.
part of fish

// Whether `sense` has been to a cell by the time that it reaches this offset.
spec fn is_passed(dx: Int, dy: Int, fish: Fish, cell: Cell) -> Bool {
  here = fish.at.cell()
  is_in_range(here, cell)
    and (cell.y < here.y + dy or (cell.y == here.y + dy and cell.x < here.x + dx))
}

spec fn has_sensed_up_to(dx: Int, dy: Int, before: Fish, after: Memory, cave: Cave) -> Bool {
  every cell: Cell {
    if is_passed(dx, dy, before, cell) {
      knows(after, cave, cell)
    } else if any sensed: Cell {
      is_passed(dx, dy, before, sensed) and are_rivals(sensed, cell)
    } {
      after.recall(cell) == :unknown
    } else {
      after.recall(cell) == before.memory.recall(cell)
    }
  }
}

spec fn is_news_up_to(dx: Int, dy: Int, news: News, before: Fish, cave: Cave) -> Bool {
  news.changed.all_distinct(cell => cell)
    and (every cell: Cell {
      news.changed.has(cell)
        == (is_passed(dx, dy, before, cell) and is_surprise(before, cave, cell))
    })
    and news.has_gap == (any cell: Cell {
      is_passed(dx, dy, before, cell) and is_gap(before, cave, cell)
    })
    and news.has_new_wall == (any cell: Cell {
      is_passed(dx, dy, before, cell) and is_new_wall(before, cave, cell)
    })
}
