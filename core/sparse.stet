// What a list of terms means, for claims to use: it gives each symbol a coefficient.

// Where the symbol is among the first `size`, or -1.
pub spec fn index_of(symbols: [Int], size: Int, symbol: Int) -> Int {
  claim result == -1 or (0 <= result < min(size, symbols.size) and symbols[result] == symbol)
  claim result >= 0 or every i in 0..min(size, symbols.size) { symbols[i] != symbol }

  if size <= 0 { return -1 }
  if symbols.get(size - 1) == symbol { size - 1 } else { index_of(symbols, size - 1, symbol) }
}

// It's zero for a symbol that has no term.
pub spec fn coefficient_in(symbols: [Int], coefficients: [F64], size: Int, symbol: Int) -> F64 {
  coefficients.get(index_of(symbols, size, symbol)) else 0.0
}

// Like `==`, except that a NaN is the same as another.
pub spec fn is_same(a: F64, b: F64) -> Bool { a == b or (a.is_nan() and b.is_nan()) }
