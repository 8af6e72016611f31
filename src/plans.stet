// One tick's problem, with the places and seats boiled down to a table of costs, and what it means
// to solve it.

pub type Cost = u32

// `rows[party][cab]` is the cost of sending that cab to that party, or none if it mustn't be sent.
// Parties that have waited longer come first.
pub data Costs { cab_count: Size, rows: List<List<Cost?>> }
  where every row in rows { row.size == cab_count }

pub data Pair { party: Size, cab: Size }
