// Lemmas for search.stet, and the terms that only its proofs use.
part of search

spec fn Outlines.is_of(self, k: Lane, wedge: Wedge, key: Key) -> Bool {
  (x, y) = wedge.corner_of(key)
  (left, right) = wedge.edges()
  identical(Edge { start: @left[k], slope: @left_slope[k] }, left.in_tile(x, y))
    and identical(Edge { start: @right[k], slope: @right_slope[k] }, right.in_tile(x, y))
    and every i in 0..side {
      has_bit(@columns[k], i) == (min(wedge.far_x, 0) <= x + i <= max(wedge.far_x, 0))
        and has_bit(@rows[k], i) == (min(wedge.far_y, 0) <= y + i <= max(wedge.far_y, 0))
    }
}

spec fn Outlines.wanted_in(self, k: Lane, y: masks.Lane64, wanted: Bitmap) -> u64 {
  opaque

  claim if wanted.rows[y] == 0 { result == 0 }

  @row(k, F64(y)) & wanted.rows[y]
}

proof fn rows_are_numbered(y: masks.Lane64) { claim identical(row_numbers[y], F64(y)) }
