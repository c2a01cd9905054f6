test "the smallest numbers are found, however few are wanted" (small_numbers: List<i8>) {
  nonzero = small_numbers.filter(n => n != 0).first_items(128).map(n => F64(n))
  rising = nonzero.map(x => x.abs()).sorted_by(x => x)
  var numbers = [0.0; 136], scratch = [u64(0); 136]
  numbers[..nonzero.size].copy_from(nonzero)
  for count in 1..=nonzero.size {
    found = find(numbers, nonzero.size, count, edit scratch)
    expect found == Smallest { sum: math.sum(rising[..count]), largest: rising[count - 1] }
  }
}

test "the smallest may all be in one lane, or tie across lanes" {
  var numbers = [0.0; 136], scratch = [u64(0); 136]
  step = each(1, lanes)
  for i in 0..64 {
    numbers[i] = if i % step == 0 and i < 4 * step { -1.0 } else { 9.0 }
  }

  count = each(1..=4)
  expect find(numbers, 64, count, edit scratch) == Smallest { sum: F64(count), largest: 1.0 }
}
