// Decides which rings can be left out as specks, and from what size on.
//
// A ring with no junction follows a single loop, and so does any other ring that has its course,
// such as the hole around an enclave. So it's the border that's marked, and they go together.
//
// A ring that's inside another is no wider or higher, so if it can go at all, it has gone by the
// time that the other could. A loop therefore either always stays, or goes by its own size alone.

import ./borders { Circuit, Network }
import ./cleaning { CleanRing }
import ./nesting { Probe, Suspect }
import ./shapes { Bounds, Point }

// A border's extent is the larger of its width and its height, and it's left out at any speck size
// above that. One that always stays has this instead, which no ring measures.
pub const stays = 0

// Returns each border's extent. `has_junction` goes by the rings' numbers.
pub fn extents_of(rings: [CleanRing], network: Network, has_junction: [Bool]) -> List<u32> {
  // No district loses all of its rings, and no border with a junction is a speck.
  claim every circuits in network.districts { keeps_a_ring(circuits, result) }
  claim result.size == network.borders.size and every number, border in network.borders {
    if has_junction.get(border.ring) == true { result[number] == stays }
  }

  var extents = network.borders.map(border => {
    if has_junction[border.ring] { u32(stays) } else { u32(bounds_of(rings[border.ring]).extent()) }
  })

  keep_largest(rings, network, edit extents)
  keep_shared(network, edit extents)
  keep_surrounding(rings, network, edit extents)
  extents
}

spec fn keeps_a_ring(circuits: [Circuit], extents: [u32]) -> Bool {
  circuits.is_empty() or any circuit in circuits {
    circuit.sides.first() is some(side) and extents.get(side.border) == u32(stays)
  }
}

fn bounds_of(ring: CleanRing) -> Bounds { ring.bounds else panic("a ring has points") }

// If a ring can go at all, this is its only border.
fn loop_of(circuit: Circuit) -> u32 { circuit.sides[0].border }

// A hole is only the largest in a district that has nothing else, which mustn't vanish either.
fn keep_largest(rings: [CleanRing], network: Network, edit extents: [u32]) {
  var next = 0
  for circuits in network.districts {
    own = rings[next..next + circuits.size]
    next += circuits.size
    if circuits.all(circuit => extents[loop_of(circuit)] == stays) { continue }

    var largest = 0, best = (false, i128(-1))
    for i, circuit in circuits {
      measure = (not circuit.is_hole, unsigned_area(own[i].points()))
      if measure > best { (largest, best) = (i, measure) }
    }

    extents[loop_of(circuits[largest])] = stays
  }
}

// Twice the ring's area, whichever way it runs.
fn unsigned_area(ring: [Point]) -> i128 {
  (shapes.swept_area(ring) + shapes.swept_by(ring[ring.size - 1], ring[0])).abs()
}

// Two districts can share the whole of an islet, and then their outlines never part.
fn keep_shared(network: Network, edit extents: [u32]) {
  var owners: List<Int?> = List.filled(extents.size, none)
  for district, circuits in network.districts {
    for circuit in circuits {
      if circuit.is_hole { continue }
      owner = replace(edit owners[loop_of(circuit)], district) else continue
      if owner != district { extents[loop_of(circuit)] = stays }
    }
  }
}

// Each round keeps the rings around those that the one before it kept. Unless rings cross, the
// first round finds them all.
fn keep_surrounding(rings: [CleanRing], network: Network, edit extents: [u32]) {
  loops = network.districts.flat_map(circuits => circuits.map(circuit => loop_of(circuit)))
  var waiting = List.filled_by(rings.size, ring => u32(ring))
  loop {
    kept = waiting.filter(ring => extents[loops[ring]] == stays)
    waiting.retain(ring => extents[loops[ring]] != stays)
    if kept.is_empty() or waiting.is_empty() { return }

    var probes = kept.map(ring => probe_of(rings[ring])), is_found = List.filled(rings.size, false)
    suspects = waiting.map(number => Suspect {
      number,
      points: rings[number].points(),
      bounds: bounds_of(rings[number]),
    })

    nesting.search(suspects, edit probes, edit is_found)
    for ring in waiting {
      if is_found[ring] { extents[loops[ring]] = stays }
    }
  }
}

fn probe_of(ring: CleanRing) -> Probe {
  Probe { start: ring.points()[0], end: ring.points()[1], bounds: bounds_of(ring) }
}
