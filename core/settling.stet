// Settles where a request's drawing stops, as far as the index can say.
//
// A request asks for a `Detail`. `settle` turns that into a `Goal`, reading the file turns the goal
// into a `Cutoff`, and `detail_of` turns the cutoff into the detail that the answer reports.

import ./asking { BadRequest, Detail, cutoff_of, speck_size_of }
import ./cutoff { Cutoff }
import ./fitting { Bill }
import ./group { Edge }
import ./index { Index }

// The rings that a request would draw with no speck size.
pub type Subject = districts(numbers: [u32]) | edge(read Edge)

pub type Goal =
  | cutoff(Cutoff)

  // Where a budget runs out depends on ranks that have yet to be read.
  | budget(limit: Size, speck_size: Size)

pub fn Goal.speck_size(self) -> Size {
  match self {
    :cutoff(cutoff) => cutoff.speck_size
    :budget(_, speck_size) => speck_size
  }
}

pub fn settle(
  contents: Index,
  subject: Subject,
  detail: Detail,
  speck_size: Size,
  fit: Bool,
) -> Goal fails BadRequest {
  claim if succeeds and detail is not :budget(_) {
    result == :cutoff(cutoff_of(detail).with_speck_size(speck_size_of(detail, speck_size)))
  }

  if fit and detail is :budget(limit) {
    // What's left over isn't spent, since a larger budget would have to take those points away
    // again, to pay for the rings that it brings back.
    fitted = subject.bill(contents).fit(contents, limit, speck_size)
    if fitted > speck_size { return :cutoff(Cutoff.coarsest().with_speck_size(fitted)) }
  }

  size = size_to_apply(contents, detail, speck_size)
  cutoff = match detail {
    :full => Cutoff.as_packed()
    :tolerance(tolerance) => Cutoff.at_tolerance(tolerance)
    :reached(earlier) => earlier
    :budget(limit) if subject.is_covered(contents, size, limit) => Cutoff.as_packed()
    :budget(limit) => return :budget(limit, size)
  }

  :cutoff(cutoff.with_speck_size(size))
}

// Returns the detail of an answer that was drawn at this cutoff. It's the one that was asked for,
// unless it has a speck size to carry, or a budget's result.
pub fn detail_of(cutoff: Cutoff, asked: Detail) -> Detail {
  if cutoff.speck_size > 0 { return :reached(cutoff) }
  if asked is not :budget(_) { return asked }
  if cutoff.is_as_packed { :full } else { :reached(cutoff) }
}

// Full detail has no speck size, and an earlier answer's detail keeps the one that it has.
fn size_to_apply(contents: Index, detail: Detail, speck_size: Size) -> Size fails BadRequest {
  claim fails == (speck_size_of(detail, speck_size) > 0 and contents.extents is none)
  claim if succeeds { result == speck_size_of(detail, speck_size) }

  size = match detail {
    :full => 0
    :reached(earlier) if earlier.speck_size > 0 => earlier.speck_size
    :tolerance(_) | :budget(_) | :reached(_) => speck_size
  }

  if size > 0 and contents.extents is none { fail :too_old_for_specks }
  size
}

fn Subject.bill(self, contents: Index) -> Bill {
  match self {
    :districts(numbers) => Bill.of_districts(contents, numbers)
    :edge(edge) => Bill.of_edge(contents, edge)
  }
}

// Whether the budget is enough for every point of the rings that stay at this size.
fn Subject.is_covered(self, contents: Index, speck_size: Size, budget: Size) -> Bool {
  match self {
    :districts(numbers) => contents.full_size(numbers, speck_size, budget) <= budget
    :edge(edge) => edge.full_size(contents, speck_size, budget) <= budget
  }
}
