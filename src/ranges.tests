// Small numbers for generated tests. Each is named for its range, so it means the same everywhere.
// A range that's chosen for one test's own reasons stays beside that test.

pub type ZeroTo2 = Int where 0 <= it <= 2
pub type ZeroTo6 = Int where 0 <= it <= 6
pub type ZeroTo7 = Int where 0 <= it <= 7
pub type OneTo3 = Int where 1 <= it <= 3
pub type OneTo4 = Int where 1 <= it <= 4
pub type OneTo5 = Int where 1 <= it <= 5
pub type OneTo6 = Int where 1 <= it <= 6
pub type OneTo8 = Int where 1 <= it <= 8
pub type OneTo10 = Int where 1 <= it <= 10
pub type OneTo40 = Int where 1 <= it <= 40
pub type OneTo100 = Int where 1 <= it <= 100
