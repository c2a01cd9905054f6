// The term limit, and the sizes that follow from it.
import ./rows { lanes }

// merging.stet is built around this number, and would need rewriting for any other.
pub const max_terms = 64

pub type TermCount = Int where 0 <= it <= max_terms

// How many terms to condense to. One is always needed for the fresh symbol.
pub type TermLimit = Int where 1 <= it <= max_terms

// Two values have up to this many terms between them, until their result is condensed.
pub const max_merged = 2 * max_terms

pub type MergedCount = Int where 0 <= it <= max_merged

// A merged list has room for one more row, so that a row of blanks can always follow its terms.
pub const merged_capacity = max_merged + lanes
