// Checks the files and answers for maps that are too large for the plain versions, and large enough
// to be shared among cores. The digests are those that the package gave before it was tuned,
// but for the spiral's file, which used to turn over at some small budgets. A file's digest is
// taken without its list of specks, as version 1 of the format had it, and that file is drawn from
// too.

import cursor
import io
import onemap { Atlas, Detail, District, Ring, Source }

import ../bench/counties
import ../demo/country
import ../tests/common { coarsest, island }

fn mix(edit digest: u64, number: Int) {
  digest = (digest ^ (digest >> 29) ^ u64.wrap(number)) *% 0x9e37_79b9_7f4a_7c15
}

fn mix_rings(edit digest: u64, rings: [Ring]) {
  mix(edit digest, rings.size)
  for ring in rings {
    mix(edit digest, 2 * ring.points.size + Int(ring.is_hole))
    for point in ring.points { mix(edit digest, Int(point.x) * (1 << 31) + point.y) }
  }
}

// Draws the whole map, a part of it backward, and scattered districts, at every kind of detail.
fn digest_of_answers<S: Source + Owned>(atlas: Atlas<S>) -> u64
    fails onemap.BadRequest | onemap.BadFile | S.Failure {
  var digest = u64(0)
  all = atlas.names()
  scattered = List.filled_by(all.size / 7 + 1, i => all[i * 7919 % all.size])
  for names in [all, all[all.size / 3..].reversed(), scattered] {
    fewest = atlas.outlines(names, coarsest).districts
    least = fewest.sum(district => district.rings.sum(ring => ring.points.size))
    for detail in [Detail.full, :tolerance(0), :tolerance(900), :budget(least + 30_000)] {
      drawn = atlas.outlines(names, detail)
      for district in drawn.districts { mix_rings(edit digest, district.rings) }
      mix_rings(edit digest, atlas.outer_edge(names, drawn.detail).rings)
    }
  }

  digest
}

fn as_version_1(file: [u8]) -> List<u8> {
  var index = cursor.new(file[16..])
  _ = index.length_prefixed()
  concat(["ONEMAP", [1, 0], (file.load_le64(8) - u64(index.position())).le_bytes(), index.rest])
}

fn try_map(title: Str, take given: List<District>, expected: Str) {
  bytes = onemap.pack(onemap.add_missing_points(given))
  older = as_version_1(bytes)
  var of_file = u64(0)
  for byte in older { mix(edit of_file, byte) }

  path: Path = "tmp/same_as_before.onemap"
  io.save(path, bytes)
  from_disk = [1, 4096].map(page_size => digest_of_answers(onemap.open(io.open(path), page_size)))
  from_memory =
    [1, 64].map(page_size => digest_of_answers(onemap.open_bytes(copy bytes, page_size)))
  io.remove(path)
  for of_answers in from_disk + from_memory + [digest_of_answers(onemap.open_bytes(older))] {
    found = "{of_file.hex(16)} {of_answers.hex(16)}"
    if found != expected { panic("{title} gave {found}, and not {expected}") }
  }
}

fn main() {
  io.make_folders("tmp")
  try_map("the counties", counties.make(1_000_000), "34be5589a660dec0 9839f7ad328b82b5")
  try_map("a country", country.make(40, 40, 7, 1), "17642c8d2124a475 551828ecf64e91b5")
  try_map("many small districts", country.make(200, 200, 1, 2), "859075e4f57ed539 baea49bb2d24fa1e")

  size = 300_000
  line = island(size, i => (i, 0))
  staircase = island(size, i => (i / 2, (i + 1) / 2))
  zigzag = island(size, i => (i, if i % 2 == 0 { i } else { -i }))
  spiral = island(size, i => [(i, i), (-i, i), (-i, -i), (i, -i)][i % 4])
  try_map("a straight line", line, "18091a1a8712c969 b44b691268b47d21")
  try_map("a staircase", staircase, "91b90c42b5c8ada9 153b74a3bfe562f7")
  try_map("a widening zigzag", zigzag, "b544e4e81bdeb097 e2627e8401cefead")
  try_map("a square spiral", spiral, "3bb4c94c6aebd2c7 d355298059b61f5b")
}
