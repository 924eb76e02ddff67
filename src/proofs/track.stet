// The algebra behind leaving out straight runs.
part of track

proof fn later_key_is_later(keys: [Key], first: Int, last: Int) {
  require is_in_order(keys), 0 <= first < last < keys.size
  claim keys[first].frame < keys[last].frame

  if first < last - 1 { later_key_is_later(keys, first, last - 1) }
}

// If b is on the way from a to c, and c is on the way from b to d, then c is on the way from a to
// d.
proof fn ways_join(a: Key, b: Key, c: Key, d: Key, channel: Channel) {
  require b.frame < c.frame, is_on_the_way(a, b, c, channel), is_on_the_way(b, c, d, channel)
  claim is_on_the_way(a, c, d, channel)
}

// If b is on the way from a to c, and c is on the way from a to d, then so is b.
proof fn way_extends(a: Key, b: Key, c: Key, d: Key, channel: Channel) {
  require a.frame < c.frame, is_on_the_way(a, b, c, channel), is_on_the_way(a, c, d, channel)
  claim is_on_the_way(a, b, d, channel)
}

proof fn run_goes_on(keys: [Key], first: Int, last: Int, channel: Channel) {
  require is_in_order(keys), is_straight(keys, first, last, channel), last + 1 < keys.size
  require is_on_the_way(keys[last - 1], keys[last], keys[last + 1], channel)
  claim is_straight(keys, first, last + 1, channel)

  if first < last - 1 {
    ways_join(keys[first], keys[last - 1], keys[last], keys[last + 1], channel)
  }

  prove every i in first + 1..last {
    is_on_the_way(keys[first], keys[i], keys[last + 1], channel)
  } by {
    way_extends(keys[first], keys[i], keys[last], keys[last + 1], channel)
  }
}

// The rest of a straight run is clear, from any of its keys.
proof fn run_is_clear(keys: [Key], first: Int, from: Int, last: Int, box: Box, radius: Int) {
  require is_in_order(keys), is_clear_path(keys, box, radius)
  require is_straight(keys, first, last, :place), first <= from < last
  claim is_clear(box, keys[from].pose.at, keys[last].pose.at, radius)
  decreases last - from

  if from + 1 < last {
    run_is_clear(keys, first, from + 1, last, box, radius)
    later_key_is_later(keys, first, last)

    steps_join(keys[from], keys[from + 1], keys[last], box, radius)
  }
}

// Each instant of the long step from a to c is an instant of one of the two short ones.
proof fn steps_join(a: Key, b: Key, c: Key, box: Box, radius: Int) {
  require a.frame < b.frame < c.frame, is_on_the_way(a, b, c, :place)
  require is_clear(box, a.pose.at, b.pose.at, radius), is_clear(box, b.pose.at, c.pose.at, radius)
  claim is_clear(box, a.pose.at, c.pose.at, radius)

  (early, late, all) = (b.frame - a.frame, c.frame - b.frame, c.frame - a.frame)
  prove every share: Share {
    if 0 <= share.part <= share.whole {
      not is_covered(box, a.pose.at, c.pose.at, radius, share.part, share.whole)
    }
  } by {
    if share.part * all <= share.whole * early {
      start_is_clear(a.pose.at, b.pose.at, c.pose.at, early, all, share, box, radius)
    } else {
      end_is_clear(a.pose.at, b.pose.at, c.pose.at, late, all, share, box, radius)
    }
  }
}

proof fn start_is_clear(
  a: Point,
  b: Point,
  c: Point,
  early: Int,
  all: Int,
  share: Share,
  box: Box,
  radius: Int,
) {
  require 0 < early < all, 0 <= share.part, share.part * all <= share.whole * early
  require (b.x - a.x) * all == (c.x - a.x) * early, (b.y - a.y) * all == (c.y - a.y) * early
  require is_clear(box, a, b, radius)
  claim not is_covered(box, a, c, radius, share.part, share.whole)

  short = Share { part: share.part * all, whole: share.whole * early }
  is_same_place(a, c, share, a, b, short, early, box, radius)
}

proof fn end_is_clear(
  a: Point,
  b: Point,
  c: Point,
  late: Int,
  all: Int,
  share: Share,
  box: Box,
  radius: Int,
) {
  require 0 < late < all, share.part <= share.whole, share.part * all > share.whole * (all - late)
  require (c.x - b.x) * all == (c.x - a.x) * late, (c.y - b.y) * all == (c.y - a.y) * late
  require is_clear(box, b, c, radius)
  claim not is_covered(box, a, c, radius, share.part, share.whole)

  short = Share { part: share.part * all - share.whole * (all - late), whole: share.whole * late }
  is_same_place(a, c, share, b, c, short, late, box, radius)
}

// The place that's `long` of the way from a to b is clear, if it's also `short` of the way along a
// clear step from c to d. The second fraction's terms are `scale` times as large.
proof fn is_same_place(
  a: Point,
  b: Point,
  long: Share,
  c: Point,
  d: Point,
  short: Share,
  scale: Int,
  box: Box,
  radius: Int,
) {
  require scale > 0, short.whole == long.whole * scale, 0 <= short.part <= short.whole
  require c.x * (short.whole - short.part) + d.x * short.part
    == (a.x * (long.whole - long.part) + b.x * long.part) * scale
  require c.y * (short.whole - short.part) + d.y * short.part
    == (a.y * (long.whole - long.part) + b.y * long.part) * scale
  require is_clear(box, c, d, radius)
  claim not is_covered(box, a, b, radius, long.part, long.whole)

  prove not is_covered(box, c, d, radius, short.part, short.whole)
}
