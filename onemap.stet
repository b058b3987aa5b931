// A boundary file from which any region can be drawn at any detail.

pub module

import parallel

import ./core/borders
import ./core/index { Entry, PackedBorder }
import ./core/ranking
import ./core/shapes
import ./core/tree

pub type Point = shapes.Point
pub type Ring = shapes.Ring
pub type District = shapes.District
pub type BadMap = borders.BadMap
pub type BadFile = index.BadFile

// Returns the bytes of a file that holds these districts. Neighbors share a border wherever their
// rings have the same points.
pub fn pack(districts: [District]) -> List<u8> fails BadMap {
  network = borders.cut(districts)

  var entries = Map<Text, Entry>()
  for number, district in districts {
    if entries.has(district.name) { fail :duplicate_name(district.name) }
    entries[district.name] = Entry { circuits: network.districts[number] }
  }

  pins = ranking.pins_needed(network.borders)
  packed = parallel.filled_by(pins.size, number => {
    border = network.borders[number]
    bends = ranking.rank(border, pins[number])
    PackedBorder { start: border[0], end: border[border.size - 1], tree: tree.pack(border, bends) }
  })

  index.write_file(packed, entries)
}
