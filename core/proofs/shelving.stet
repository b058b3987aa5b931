// What keeps the shelves' cells in range.

part of shelving

// Whether there's a cell for each of these borders' chunks, and one more below.
spec fn Load.has_room_for(self, borders: [Border]) -> Bool {
  @shelf.inner_points.size == borders.size
    and @shelf.stride <= 2 * shelf_size
    and @shelf.cells.size <= 65 * 2 * shelf_size
    and every i in 0..borders.size {
      has_column(@shelf.cells.size, @shelf.stride, i, borders[i].layers)
    }
}

spec fn has_column(cells: Int, stride: Int, cell: Int, layers: u64) -> Bool {
  0 <= cell and 0 <= stride and cell <= cell + stride * layers.count_ones() < cells
}

// Taking the top layer from `layers` moves a column down a row if it has that layer.
proof fn column_shrinks(cells: Int, stride: Int, cell: Int, own: u64, layers: u64) {
  require layers != 0, has_column(cells, stride, cell, own & layers)

  spec layer = layers.bit_width() - 1
  spec rest = layers ^ (u64(1) << layer)
  claim has_column(
    cells,
    stride,
    if has_bit(own, layer) { cell + stride } else { cell },
    own & rest,
  )

  prove (own & layers).count_ones() == (own & rest).count_ones() + Int(has_bit(own, layer)) by {
    cases layer
  }
}

spec fn Load.keeps_shape(self, before: Load) -> Bool {
  @shelf.cells.size == before.shelf.cells.size
    and @shelf.stride == before.shelf.stride
    and @shelf.inner_points.size == before.shelf.inner_points.size
}
