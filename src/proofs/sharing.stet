// The counting argument behind Hall's condition.
part of sharing

// If a group of orders gets no new board, and the rest of it gets no fewer, this one gets no more.
proof fn no_more_to_share(group: [Bool], holders: [Holder], other: [Holder], order: Int) {
  require other.size == holders.size and 0 <= order < group.size and group[order]
  require every board, holder in other {
    if is_among(group, holder) { is_among(group, holders[board]) }
  }

  require every each in 0..group.size { each == order or held(other, each) >= held(holders, each) }

  claim held(other, order) <= held(holders, order)

  gains_add_up(group, holders, other, order, group.size)
  prove held_below(group, other, group.size) <= held_below(group, holders, group.size)
}

// How many boards the group's orders before `end` hold.
spec fn held_below(group: [Bool], holders: [Holder], end: Int) -> Int {
  holders.count(holder => is_among(group, holder) and holder is some(order) and order < end)
}

proof fn gains_add_up(group: [Bool], holders: [Holder], other: [Holder], order: Int, end: Int) {
  require 0 <= end <= group.size and 0 <= order < group.size and group[order]
  require every each in 0..group.size { each == order or held(other, each) >= held(holders, each) }

  claim held_below(group, other, end) - held_below(group, holders, end)
    >= if order < end { held(other, order) - held(holders, order) } else { 0 }

  if end > 0 {
    gains_add_up(group, holders, other, order, end - 1)

    // Each side grows by what the last of these orders holds.
    one_more_order(group, holders, end - 1)
    one_more_order(group, other, end - 1)  // The same goes for the other sharing.
  }
}

proof fn one_more_order(group: [Bool], holders: [Holder], order: Int) {
  require 0 <= order < group.size

  claim held_below(group, holders, order + 1)
    == held_below(group, holders, order) + if group[order] { held(holders, order) } else { 0 }
}
