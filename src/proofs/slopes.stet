// Why two binary searches count the rows between two heights.
part of slopes

// In rising rows, it's enough to look at those on either side of where a run starts and ends.
proof fn counts_a_run(rows: [Int], row_height: Int, bottom: Int, top: Int, first: Int, end: Int) {
  require row_height > 0 and every i in 1..rows.size { rows[i - 1] < rows[i] }
  require 0 <= first <= end <= rows.size
  require first == 0 or rows[first - 1] * row_height < bottom
  require first == rows.size or rows[first] * row_height >= bottom
  require end == first or rows[end - 1] * row_height <= top
  require end == rows.size or rows[end] * row_height > top
  claim steepness.rows_between(rows, row_height, bottom, top) == end - first

  prove every j in 0..rows.size {
    every i in 0..j { rows[i] < rows[j] }
  }

  prove steepness.rows_between(rows[first..end], row_height, bottom, top) == end - first
  prove steepness.rows_between(rows[end..], row_height, bottom, top) == 0
}
