// A boundary file from which any region can be drawn at any detail.

pub module

import ./core/asking
import ./core/borders
import ./core/cutoff
import ./core/drawing
import ./core/index
import ./core/missing_points
import ./core/opening
import ./core/reader { Reader }
import ./core/request
import ./core/shapes
import ./core/source
import ./core/writing

pub type Point = shapes.Point
pub type Ring = shapes.Ring
pub type District = shapes.District
pub type Bounds = shapes.Bounds
pub type BadMap = borders.BadMap
pub type BadFile = index.BadFile
pub type BadRequest = asking.BadRequest
pub type Detail = asking.Detail
pub type Cutoff = cutoff.Cutoff
pub type InMemory = source.InMemory
pub trait Source = source.Source

// `detail` is the one that was asked for, or with a budget or a speck size, the one that was
// reached. Pass it to another request, and the two will leave out the same specks, and use the same
// points wherever they share a border. `left_out` is how many more rings there would be with no
// speck size.
pub data Outlines { districts: List<District>, detail: Detail, left_out: Size = 0 }
pub data OuterEdge { rings: List<Ring>, detail: Detail, left_out: Size = 0 }

// Returns the bytes of a file that holds these districts. Neighbors share a border wherever their
// rings have the same points.
pub fn pack(districts: [District]) -> List<u8> fails BadMap {
  // The proofs about answers take the first of these as given. Only small maps are quick to try.
  tested claim if succeeds and result.size <= 2000 { is_in_order(result) }
  tested claim if succeeds and result.size <= 2000 {
    open_bytes(result).outlines(districts.map(district => district.name), :full).districts
      == districts
  }

  (rings, survey) = borders.survey_map(districts)
  network = borders.cut(districts, rings, survey.stops)
  if survey.has_miss {
    miss =
      missing_points.find(network.lines(rings)) else panic("the borders have every ring's edges")
    fail :missing_point(districts[network.first_user(miss.line)].name, miss.point)
  }

  var names = Set<Str>()
  for district in districts {
    if not names.add(district.name) { fail :duplicate_name(district.name) }
  }

  writing.write_file(districts, rings, network, survey.has_junction)
}

spec fn is_in_order(file: [u8]) -> Bool fails BadFile {
  trees_at = index.header_size + Int(file.load_le64(8))
  drawing.is_in_order(opening.read_index(file[index.header_size..trees_at], true), file[trees_at..])
}

// Where two outlines run along one line and only one of them has a point, as at a T in a brick
// wall, gives the other that point too. No shape changes. `pack` refuses a map that needs this,
// since it couldn't both share that border and restore the outlines as they were given.
pub fn add_missing_points(take districts: List<District>) -> List<District> {
  missing_points.add(districts)
}

// An open file. Requests don't change it.
pub type Atlas<S: Source + Owned> { reader: Reader<S> }

// Reads the file's index, and leaves the borders' points until a request needs them. `file` can be
// an `io.File` or any other Source.
//
// A request reads just the bytes that it needs, unless there's a `page_size` here or in a Source of
// your own. Then pieces that are less than a page apart are read in one call, with what's between.
pub fn open<S: Source + Owned>(take file: S, page_size: Size? = none) -> Atlas<S>
    fails BadFile | S.Failure {
  Atlas { reader: Reader.open(file, page_size) }
}

// Opens a file that's already in memory. `page_size` is as in `open`.
pub fn open_bytes(take bytes: List<u8>, page_size: Size? = none) -> Atlas<InMemory> fails BadFile {
  claim never panics
  claim terminates

  open(InMemory { bytes }, page_size)
}

// Returns every district's name, in the order that they were packed.
pub fn Atlas.names(self) -> List<Text> { @reader.index.names.keys() }

// Returns the districts whose bounds overlap the window, which includes all that can be seen in it.
pub fn Atlas.names_in(self, window: Bounds) -> List<Text> {
  claim never panics

  var names = List<Text>()
  for number, bounds in @reader.index.bounds {
    if bounds.overlaps(window) { names.push(@reader.index.names.key_at(number)) }
  }

  names
}

// Returns the smallest rectangle around these districts at full detail, or none if they have no
// rings. It reads nothing, so use it to work out a scale, and from that a tolerance.
pub fn Atlas.bounds(self, names: [Text]) -> Bounds? fails BadRequest {
  claim never panics

  var all = shapes.nowhere
  for number in request.numbers_of(@reader.index, names) {
    all = all.joined(@reader.index.bounds[number])
  }

  if all == shapes.nowhere { none } else { all }
}

// Returns the outlines of these districts, in the order that they're named. A ring that has an area
// has one at any detail, and runs the way that it did.
//
// A ring that's less than `speck_size` wide and high is left out, unless it meets another, is its
// district's largest, or is around a ring that stays. The size is ignored at full detail, and with
// an earlier answer's detail that has a size of its own.
//
// With `fit`, a budget that's too small gives the coarsest drawing, at the smallest speck size for
// which it's enough. `fit` does nothing with a budget that's enough already, or any other detail.
pub fn Atlas.outlines(
  self,
  names: [Text],
  detail: Detail,
  speck_size: Size = 0,
  fit: Bool = false,
) -> Outlines fails BadRequest | BadFile | S.Failure {
  claim if succeeds {
    asking.is_settled(detail, speck_size, result.detail)
      or (fit and asking.is_raised(detail, speck_size, result.detail))
  }

  claim if succeeds and detail is :budget(limit) {
    result.districts.sum(district => district.rings.sum(ring => ring.points.size)) <= limit
  }

  numbers = request.numbers_of(@reader.index, names)
  answer = request.outlines(@reader, numbers, detail, speck_size, fit)
  if detail is :budget(limit) {
    check_spending(
      answer.items.sum(district => district.rings.sum(ring => ring.points.size)),
      limit,
    )
  }

  Outlines { districts: take answer.items, detail: answer.detail, left_out: answer.left_out }
}

// Returns the edge of these districts taken together, without the borders between them. When y
// points up, its outer rings run counterclockwise and its holes run clockwise, at any detail. That
// takes a map whose rings don't cross, and a group whose districts don't overlap. Others in the
// file may repeat or unite them. `speck_size` is as in `outlines`, and leaves out the same rings.
// So is `fit`, which goes by the edge's own points.
pub fn Atlas.outer_edge(
  self,
  names: [Text],
  detail: Detail,
  speck_size: Size = 0,
  fit: Bool = false,
) -> OuterEdge fails BadRequest | BadFile | S.Failure {
  claim if succeeds {
    asking.is_settled(detail, speck_size, result.detail)
      or (fit and asking.is_raised(detail, speck_size, result.detail))
  }

  claim if succeeds and detail is :budget(limit) {
    result.rings.sum(ring => ring.points.size) <= limit
  }

  numbers = request.numbers_of(@reader.index, names)
  answer = request.outer_edge(@reader, numbers, detail, speck_size, fit)
  if detail is :budget(limit) {
    check_spending(answer.items.sum(ring => ring.points.size), limit)
  }

  OuterEdge { rings: take answer.items, detail: answer.detail, left_out: answer.left_out }
}

// Damage that would overspend has to be refused before the drawing, which could be of any size.
fn check_spending(points: Int, budget: Size) {
  if points > budget { panic("a cutoff stops where its budget runs out") }
}
