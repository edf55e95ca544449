// Puts data sets side by side, first with first and second with second.
import ./bank_errors { invalid }

// The size of data sets that go together. A size is none if it depends on the branch of an `if`.
pub fn common_size(sizes: [Int?]) -> Int? {
  require sizes.size > 0

  // One data set may have any size. Several are accepted just if they're sure to be the same size.
  claim succeeds
    == (sizes.size == 1 or every size in sizes { size is not none and size == sizes[0] })
  claim if succeeds { result == sizes[0] }

  first = sizes[0]
  for other in sizes[1..] {
    (some(a), some(b)) = (first, other)
      else fail invalid("an 'if' between lists of different sizes can't be paired with a list")
    if a != b {
      fail invalid("a list of {a} can't be paired with a list of {b}")
    }
  }

  first
}

// Returns a row for each position, which has each column's value there.
pub fn pair_up<T: Copy + Equal>(columns: [List<T>]) -> List<List<T>> {
  require columns.size > 0, columns.all(column => column.size == columns[0].size)

  // No value is dropped, repeated or moved.
  claim every row in result { row.size == columns.size }
  claim every c, column in columns {
    result.size == column.size and every at, value in column { result[at][c] == value }
  }

  List.filled_by(columns[0].size, at => columns.map(column => copy column[at]))
}
