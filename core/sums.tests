import math
import random
import ../tests/exact { Exact }

test "a sum of any length matches the library's to the last bit" (seed: Int) {
  var rng = random.new(seed), numbers = [0.0; 136], last_sum = 0.0
  for size in 0..=128 {
    sum = sum_of_magnitudes(numbers, size)
    expect sum == math.sum_of(numbers[..size], number => number.abs())
    if size > 0 and adds_last_in_turn(size) { expect sum == last_sum + numbers[size - 1].abs() }
    last_sum = sum
    numbers[size] = rng.float() - 0.5
  }
}

test "the upper bound holds when every addition rounds down by as much as it can" {
  half_step = F64.epsilon() / 2.0
  for size in 1..=128 {
    for large_at in 0..size {
      var numbers = [0.0; 136]
      for i in 0..size {
        numbers[i] = if i == large_at { 1.0 } else { half_step }
      }

      exact = Exact(1.0).add(Exact(F64(size - 1) * half_step))
      expect exact.compare(upper_bound(sum_of_magnitudes(numbers, size), size)) <= 0
    }
  }
}
