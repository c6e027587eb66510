// The rules for sensing and for news, as they stand once only some cells have been felt.
part of fish

// Whether these are the cells that `sense` has been to by the time that it reaches an offset.
spec fn are_cells_before(dx: Int, dy: Int, here: Cell, felt: [Cell]) -> Bool {
  every cell: Cell {
    is_earlier = cell.y < here.y + dy or (cell.y == here.y + dy and cell.x < here.x + dx)
    felt.has(cell) == (is_in_range(here, cell) and is_earlier)
  }
}

spec fn has_felt(felt: [Cell], before: Fish, after: Memory, cave: Cave) -> Bool {
  every cell: Cell {
    if felt.has(cell) {
      knows(after, cave, cell)
    } else if felt.any(sensed => are_rivals(sensed, cell)) {
      after.recall(cell) == :unknown
    } else {
      after.recall(cell) == before.memory.recall(cell)
    }
  }
}

spec fn is_news_of(felt: [Cell], news: News, before: Fish, cave: Cave) -> Bool {
  news.changed.all_distinct(cell => cell)
    and (every cell: Cell {
      news.changed.has(cell) == (felt.has(cell) and is_surprise(before, cave, cell))
    })
    and news.has_gap == felt.any(cell => is_gap(before, cave, cell))
    and news.has_new_wall == felt.any(cell => is_new_wall(before, cave, cell))
}

// Cells that are in range are too close together to crowd each other out.
proof fn is_yet_to_be_felt(cell: Cell, felt: [Cell], before: Fish, now: Memory, cave: Cave) {
  require has_felt(felt, before, now, cave), not felt.has(cell)
  require is_in_range(before.at.cell(), cell),
    every one in felt { is_in_range(before.at.cell(), one) }
  claim now.recall(cell) == before.memory.recall(cell)
  claim every one in felt { not are_rivals(cell, one) }
}

proof fn all_are_felt(felt: [Cell], news: News, before: Fish, after: Memory, cave: Cave) {
  require every cell: Cell { felt.has(cell) == is_in_range(before.at.cell(), cell) }
  require has_felt(felt, before, after, cave), is_news_of(felt, news, before, cave)
  claim has_learned(before, after, cave) and is_true_news(news, before, cave)

  // A cell is crowded out by some cell in range, and all of those have been felt.
  prove every cell: Cell {
    is_crowded_out(before.at.cell(), cell) == felt.any(sensed => are_rivals(sensed, cell))
  }
}
