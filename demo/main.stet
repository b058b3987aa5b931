// Packs a made-up country, and draws it as a thumbnail, a phone map and a full page, all from the
// one file. It writes the file and the three pictures to tmp/.

import io
import markup
import onemap { Atlas, Bounds, Ring }

import ./country

const colors: List<Text> = ["#f2d9a6", "#c5dbb5", "#eebfb0", "#d9cde6", "#f5ecc9"]

fn main() {
  io.make_folders("tmp")
  io.save("tmp/country.onemap", onemap.pack(country.make(8, 6, 9, 7)))

  atlas = onemap.open(io.open("tmp/country.onemap"))
  for (name, pixels) in [("thumbnail", 120), ("phone", 360), ("page", 1400)] {
    (picture, points) = draw(atlas, pixels, if name == "thumbnail" { 600 } else { none })
    io.save("tmp/{name}.svg", picture.text())
    Console.print("tmp/{name}.svg is {pixels} pixels wide, and has {points.with_commas()} points")
  }
}

// Returns a picture of the whole country with one province outlined, and how many points it has.
fn draw(atlas: Atlas<io.File>, pixels: Int, budget: Size?) -> (Html, Int) {
  names = atlas.names()
  Bounds { low, high } = atlas.bounds(names) else panic("the country has districts")
  (width, height) = (Int(high.x) - low.x, Int(high.y) - low.y)
  pixel = width / pixels

  // Nobody can see an error of half a pixel.
  map = atlas.outlines(
    names,
    if budget is some(limit) { :budget(limit) } else { :tolerance(pixel / 2) },
  )

  // At the detail that the map reached, the province's edge lies exactly on the map's borders.
  province = atlas.outer_edge(names.filter(name => is_in_province(name)), map.detail)

  var paths = List<Html>(), points = 0
  for number, district in map.districts {
    fill = colors[number % colors.size]
    paths.push(
      "<path d='{path_data(district.rings)}' fill='{fill}'><title>{district.name}</title></path>"
    )
    points += district.rings.sum(ring => ring.points.size)
  }

  // The map's y points up, and an SVG's points down.
  picture: Html = """
    <svg xmlns="http://www.w3.org/2000/svg" width="{pixels}" viewBox="{low.x} {-high.y} {width} {height}">
      <g transform="scale(1 -1)" fill-rule="evenodd" stroke-linejoin="round">
        <g stroke="#776f60" stroke-width="{pixel / 2}">{paths}</g>
        <path d="{path_data(province.rings)}" fill="none" stroke="#a3202a" stroke-width="{2 * pixel}"/>
      </g>
    </svg>
    """

  (picture, points)
}

// The province is a block of districts and their cities, with one left out to make a hole.
fn is_in_province(name: Str) -> Bool {
  name[0] is '2'..='5' and name[2] is '0'..='3' and not name.starts_with("3,2")
}

fn path_data(rings: [Ring]) -> Text {
  var data = ""
  for ring in rings {
    for i, point in ring.points {
      data.add("{if i == 0 { "M" } else { " " }}{point.x},{point.y}")
    }

    data.add("Z")
  }

  data
}
