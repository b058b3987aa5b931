// Writes a file, in the format that index.stet describes.

import cursor
import leb128

import ./borders { Circuit }
import ./index { area_unit, header_size, magic, version, zero }
import ./shapes { Bounds, Point }
import ./tree { Tree, top_layer }

pub data Entry { circuits: List<Circuit>, bounds: Bounds? }
pub data PackedBorder { start: Point, end: Point, area: i128, tree: Tree }

pub fn write_file(packed: [PackedBorder], districts: Map<Text, Entry>) -> List<u8> {
  var file = copy magic.bytes
  file.put_le16(version)
  file.put_le64(0)

  put(edit file, packed.size)
  var previous = zero
  for border in packed {
    put_point(edit file, border.start, previous)
    put_point(edit file, border.end, border.start)
    previous = border.end
    bulge = border.area - shapes.swept_area([border.start, border.end])
    leb128.put_zigzag(edit file, Int(bulge / area_unit))
    leb128.put_zigzag(edit file, Int(bulge % area_unit))
    put(edit file, border.tree.chunks.sum(chunk => 1 << chunk.layer))
    for chunk in border.tree.chunks {
      put(edit file, 64 * (Int(chunk.count) - 1) + chunk.offset_width)
    }
  }

  put(edit file, districts.size)
  for name, entry in districts {
    cursor.put_length_prefixed(edit file, name)
    put(edit file, entry.circuits.size)
    for circuit in entry.circuits { put_circuit(edit file, circuit) }
    if entry.bounds is some(bounds) {
      put_point(edit file, bounds.low, zero)
      put_point(edit file, bounds.high, bounds.low)
    }
  }

  file.store_le64(8, u64(file.size - header_size))

  var layers = List.filled(top_layer + 1, List<u8>())
  for border in packed {
    var at = 0
    for chunk in border.tree.chunks {
      layers[chunk.layer].extend(border.tree.bytes[at..at + chunk.byte_size()])
      at += chunk.byte_size()
    }
  }

  for layer in reverse layers { file.extend(layer) }
  file
}

fn put(edit out: List<u8>, n: Int) { leb128.put(edit out, u64(n)) }

fn put_point(edit out: List<u8>, point: Point, origin: Point) {
  leb128.put_zigzag(edit out, Int(point.x) - origin.x)
  leb128.put_zigzag(edit out, Int(point.y) - origin.y)
}

fn put_circuit(edit out: List<u8>, circuit: Circuit) {
  put(edit out, 4 * circuit.sides.size + 2 * Int(circuit.is_closed) + Int(circuit.is_hole))
  for side in circuit.sides { put(edit out, 2 * side.border + Int(side.is_reversed)) }
  put(edit out, circuit.lead)
  put(edit out, circuit.repeats.size)
  for earlier in circuit.repeats { put(edit out, earlier) }
}
