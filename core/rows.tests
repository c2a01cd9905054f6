const numbers = counting()

fn counting() -> [Int; 64] {
  var items = [0; 64]
  for i in 0..64 { items[i] = 100 + i }
  items
}

test "spreading deals items out in order, from any place, and packing gathers them again" {
  for bits in 0..256 {
    mask = u8(bits)
    count = mask.count_ones()
    for from in 0..=64 - count {
      row = spread(numbers, from, mask, [-1; lanes])
      expect mask_of(k => row[k] != -1) == mask
      expect pack(row, mask)[..count] == numbers[from..from + count]
    }
  }
}
