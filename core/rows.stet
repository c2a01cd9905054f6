// Rows of eight numbers. Inside a `simd fn`, a row is one vector, and each of these helpers is a
// few instructions. A mask is a set of a row's lanes, with bit k for lane k.

pub const lanes = 8

pub type Lane = Int where 0 <= it < lanes

// How many rows it takes to hold this many numbers.
pub inline fn rows_for(size: Size) -> Int { (size + 7) >> 3 }

pub inline fn has_lane(mask: u8, k: Lane) -> Bool { ((mask >> k) & 1) != 0 }

// How many of the mask's lanes come before lane k.
pub spec fn count_before(mask: u8, k: Int) -> Int {
  claim 0 <= result <= max(k, 0)

  if k <= 0 {
    0
  } else {
    count_before(mask, k - 1) + Int(k <= lanes and has_lane(mask, k - 1))
  }
}

pub inline fn mask_of(is_set: fn(Lane) -> Bool) -> u8 {
  claim every k in 0..lanes { has_lane(result, k) == is_set(k) }

  var mask: u8 = 0
  for k in 0..lanes {
    mask |= if is_set(k) { u8(1) << k } else { 0 }
  }

  mask
}

pub inline fn row_of<T: Plain + Copy>(zero: T, item: fn(Lane) -> T) -> [T; lanes] {
  claim every k in 0..lanes { identical(result[k], item(k)) }

  var row = [zero; lanes]
  for k in 0..lanes { row[k] = item(k) }
  row
}

pub inline fn store<T: Plain + Copy>(edit items: [T], at: Size, row: [T; lanes]) {
  require at + lanes <= items.size
  claim items.size == (old items).size
  claim every i in 0..items.size {
    identical(items[i], if at <= i < at + lanes { row[i - at] } else { (old items)[i] })
  }

  for k in 0..lanes { items[at + k] = row[k] }
}

// Deals items out to the lanes of the mask, in order, starting with `items[from]`. There have to be
// enough of them left. The other lanes are taken from `others`.
pub inline fn spread<T: Plain + Copy, n>(
  items: [T; n],
  from: Size,
  mask: u8,
  others: [T; lanes],
) -> [T; lanes] {
  claim every k in 0..lanes {
    next = from + count_before(mask, k)
    if has_lane(mask, k) {
      next >= n or identical(result[k], items[next])
    } else {
      identical(result[k], others[k])
    }
  }

  proof tables_count(mask)

  // The window stops at the end of the items. An index only wraps in a lane that's dealt nothing.
  start = min(from, n - lanes)
  window = row_of(others[0], k => items[start + k])
  dealt = row_of(others[0], k => window[(Int(lanes_before[mask][k]) + (from - start)) & 7])
  row_of(others[0], k => if has_lane(mask, k) { dealt[k] } else { others[k] })
}

// Moves the lanes of the mask to the front, in order. What follows them is of no use.
pub inline fn pack<T: Plain + Copy>(row: [T; lanes], mask: u8) -> [T; lanes] {
  claim every k in 0..lanes {
    if has_lane(mask, k) { identical(result[count_before(mask, k)], row[k]) }
  }

  proof tables_count(mask)
  var packed = copy row
  for k in 0..lanes { packed[k] = row[nth_lane[mask][k]] }
  packed
}

// For each mask and lane, how many of the mask's lanes come before that one.
pub const lanes_before = count_lanes_before()

fn count_lanes_before() -> [[u8; lanes]; 256] {
  var table = [[u8(0); lanes]; 256]
  for mask in 0..256 {
    for k in 0..lanes { table[mask][k] = u8((mask & ((1 << k) - 1)).count_ones()) }
  }

  table
}

// For each mask, its lanes in order.
const nth_lane = list_lanes()

type SmallLane = u8 where it < lanes

fn list_lanes() -> [[SmallLane; lanes]; 256] {
  var table = [[SmallLane(0); lanes]; 256]
  for mask in 0..256 {
    var count = 0
    for k in 0..lanes {
      if has_lane(u8(mask), k) {
        table[mask][count] = SmallLane(k)
        count += 1
      }
    }
  }

  table
}

// A lane of the mask has fewer before it than the mask has in all.
pub proof fn counts_rise(mask: u8) {
  claim count_before(mask, lanes) == mask.count_ones()
  claim every k in 0..lanes {
    count_before(mask, k) + Int(has_lane(mask, k)) <= count_before(mask, lanes)
  }
}

// The two tables hold what their comments say.
pub proof fn tables_count(mask: u8) {
  claim every k in 0..lanes { lanes_before[mask][k] == count_before(mask, k) }
  claim every k in 0..lanes {
    if has_lane(mask, k) { nth_lane[mask][count_before(mask, k)] == k }
  }
}
