// What a request can ask for, and why it can be refused.

import ./cutoff { Cutoff }

// How much detail a request wants.
pub type Detail =
  // Every ring exactly as it was packed.
  | full

  // No point of the original is farther than this from what's drawn, in the coordinates' units.
  | tolerance(Size)

  // The most important points, up to this many in all of the answer's rings together.
  | budget(Size)

  // The detail that an earlier request reached with a budget or a speck size, and that size. It
  // only has a meaning for the same file.
  | reached(Cutoff)

// Why a request can't be answered, though the file is sound.
pub type BadRequest = unknown_district(Text) | budget_too_small(needed: Int) | too_old_for_specks

BadRequest is Shown {
  fn text(self) -> Text {
    match self {
      :unknown_district(name) => "there's no district named {name}"
      :budget_too_small(needed) => "the coarsest drawing of this region has {needed} points"
      :too_old_for_specks => "this file is too old to leave out specks, so pack it again"
    }
  }
}

// The size that applies to a request for this detail and this speck size.
pub spec fn speck_size_of(asked: Detail, speck_size: Size) -> Size {
  carried = cutoff_of(asked).speck_size
  if asked is :full { 0 } else if carried > 0 { carried } else { speck_size }
}

// Whether a request for this detail and this speck size may be answered with that detail.
pub spec fn is_settled(asked: Detail, speck_size: Size, given: Detail) -> Bool {
  size = speck_size_of(asked, speck_size)
  if asked is :budget(_) {
    return given is :full | :reached(_) and cutoff_of(given).speck_size == size
  }

  if size == 0 { given == asked } else { given == :reached(cutoff_of(asked).with_speck_size(size)) }
}

// Whether a request for a budget at this speck size was answered at a larger one.
pub spec fn is_raised(asked: Detail, speck_size: Size, given: Detail) -> Bool {
  asked is :budget(_) and cutoff_of(given).speck_size > speck_size
}

// Where the drawing stops. A budget has no cutoff until it's been spent.
pub spec fn cutoff_of(detail: Detail) -> Cutoff {
  match detail {
    :tolerance(tolerance) => Cutoff.at_tolerance(tolerance)
    :reached(cutoff) => cutoff
    :full => Cutoff.as_packed()
    :budget(_) => Cutoff.after_all()
  }
}
