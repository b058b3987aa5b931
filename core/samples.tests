// Maps that the tests share.

import codec

import ./missing_points
import ./shapes { District, Point, Ring }

// Makes points of a list of coordinates, which alternate between x and y.
pub fn path(coordinates: [i32]) -> List<Point> {
  coordinates.chunks(2).map(pair => Point { x: pair[0], y: pair[1] })
}

pub fn district(name: Str, coordinates: [i32]) -> District {
  District { name, rings: [Ring { points: path(coordinates) }] }
}

// It runs counterclockwise from its low corner, which is at (x, y).
pub fn square(size: i32, x: i32, y: i32) -> Ring {
  Ring { points: path([x, y, x + size, y, x + size, y + size, x, y + size]) }
}

pub fn hole(size: i32, x: i32, y: i32) -> Ring { Ring { ..square(size, x, y), is_hole: true } }

// Two squares, whose shared border has one large bend and one small one.
pub fn twins() -> List<District> {
  [
    district("West", [0, 0, 100, 0, 130, 40, 112, 70, 100, 100, 0, 100]),
    district("East", [200, 0, 200, 100, 100, 100, 112, 70, 130, 40, 100, 0]),
  ]
}

// A ring of land around an enclave. The hole and the enclave start at different points.
pub fn enclave() -> List<District> {
  outer = Ring { points: path([0, 0, 90, 0, 90, 90, 0, 90]) }
  inner = Ring { points: path([60, 60, 60, 30, 30, 30, 30, 60]), is_hole: true }
  [
    District { name: "County", rings: [outer, inner] },
    district("City", [60, 30, 60, 60, 30, 60, 30, 30]),
  ]
}

// A mainland, an islet, a reef and a pond.
pub fn shore() -> List<District> {
  reef = Ring { points: path([1200, 0, 1202, 0, 1202, 300, 1200, 300]) }
  rings = [square(1000, 0, 0), square(10, 1100, 0), reef, hole(20, 100, 100)]
  [District { name: "shore", rings }]
}

// What `pack` gave for the shore in version 1 of the format.
pub fn older_shore() -> List<u8> {
  codec.from_hex(
    "4f4e454d415001005d000000000000000400000000008092f40180888080404b0a98110000000090039080808040"
      + "4504c80100000000e01284808080404a099711c801000000c00c90808080404605010573686f72650404000000"
      + "0402000004040000050600000000e412d00f401ffaa0ef7c508a4a10802502ac04a028d404c43a1f7d28156f52"
      + "0ac012"
  ) else panic("it's in hex")
}

// The city is only an enclave, and the east has an exclave.
pub fn host_and_guests() -> List<District> {
  [
    District { name: "host", rings: [square(1000, 0, 0), hole(10, 100, 100), hole(10, 200, 200)] },
    District { name: "city", rings: [square(10, 100, 100)] },
    District { name: "east", rings: [square(10, 200, 200), square(1000, 1000, 0)] },
  ]
}

// Rings with so few places to go that they touch, cross, turn back and repeat in every way.
pub type Coordinate = i32 where 0 <= it <= 3
pub type Scribbles = List<List<(Coordinate, Coordinate)>>

pub fn scribbled(scribbles: Scribbles) -> List<District> {
  missing_points.add(raw_scribbled(scribbles))
}

// These may have missing points, which `pack` refuses.
pub fn raw_scribbled(scribbles: Scribbles) -> List<District> {
  var districts = List<District>()
  for number, scribble in scribbles {
    // The corners make sure that there are three different points.
    points = scribble.map(((x, y)) => Point { x, y }) + path([3, 0, 3, 3, 0, 3])
    districts.push(District { name: "{number}", rings: [Ring { points }] })
  }

  districts
}
