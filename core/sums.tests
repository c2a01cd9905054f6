import math
import random

test "a sum of any length matches the library's to the last bit" (seed: Int) {
  var rng = random.new(seed), numbers = [0.0; 136], last_sum = 0.0
  for size in 0..=128 {
    sum = sum_of_magnitudes(numbers, size)
    expect sum == math.sum_of(numbers[..size], number => number.abs())
    if size > 0 and adds_last_in_turn(size) { expect sum == last_sum + numbers[size - 1].abs() }
    last_sum = sum
    numbers[size] = rng.float() - 0.5
  }
}
