// Lemmas about the layers that a border has.

part of index

pub proof fn top_bit_is_cleared(layers: u64) {
  require layers != 0
  claim (layers ^ (u64(1) << (layers.bit_width() - 1))).bit_width() < layers.bit_width()
}

pub proof fn only_top_is_above(contents: Index, border: Int, lowest: Layer) {
  require 0 <= border < contents.borders.size, contents.all_chunks(border).size > 0
  require contents.borders[border].layers >> lowest == (u64(1) << tree.top_layer) >> lowest
  claim is_under(contents.all_chunks(border)[1..], lowest)

  layers = contents.borders[border].layers
  prove layers.bit_width() == layer_count
    and (layers ^ (u64(1) << tree.top_layer)).bit_width() <= lowest
}
