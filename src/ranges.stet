// The numbers that a caller may put in a query.

// The most items that a list in the reply may have.
pub type Limit = Int where 1 <= it <= 1000

pub type Percent = Int where 1 <= it <= 100
