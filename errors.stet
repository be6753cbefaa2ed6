// Why a frame can't be made, or can't be fitted. Users match on these, so a new case in one of them
// would stop their programs from building.

pub type Direction = columns | rows

pub type FrameError =
  // The band at this index has no length. Only a `:fixed` band may be empty.
  | bad_length(Direction, Int)
  // Nothing could take up the slack in a larger target.
  | nothing_flexible(Direction)
  // One side of this centered ornament couldn't grow, so the ornament would drift off center.
  | cannot_center(Text)
  // This is the second centered ornament among the columns, or among the rows.
  | center_taken(Text)
  | duplicate_name(Text)
  | negative_padding
  | artwork_out_of_range

FrameError is Shown {
  fn text(self) -> Text {
    match self {
      :bad_length(direction, index) =>
        "{direction.name}[{index}] needs a length of at least 1, or at least 0 if it's fixed"
      :nothing_flexible(direction) => "the {direction.name} need a band that stretches or repeats"
      :cannot_center(name) => "{name} needs a band that stretches or repeats on each side of it"
      :center_taken(name) => "{name} can't be centered, since another ornament is"
      :duplicate_name(name) => "two ornaments are named {name}"
      :negative_padding => "the padding is negative"
      :artwork_out_of_range => "the artwork's measurements don't fit in an Int"
    }
  }
}

pub type TipError = unknown_ornament(Text) | outside_ornament(Text)

TipError is Shown {
  fn text(self) -> Text {
    match self {
      :unknown_ornament(name) => "no ornament is named {name}"
      :outside_ornament(name) => "{name} needs a tip that's from 0 to its length"
    }
  }
}

pub type FitError = negative_size | out_of_range

FitError is Shown {
  fn text(self) -> Text {
    match self {
      :negative_size => "a width or a height is negative"
      :out_of_range => "a size or an edge wouldn't fit in an Int"
    }
  }
}

// Why an ornament can't be aimed. None of these depends on the frame's size.
pub type AimError =
  | unknown_ornament(Text)
  | aimed_twice(Text)
  | centered(Text)
  // One side of it has no flexible band before the nearest end of the artwork, centered ornament
  // or other aimed ornament.
  | cannot_slide(Text)

AimError is Shown {
  fn text(self) -> Text {
    match self {
      :unknown_ornament(name) => "no ornament is named {name}"
      :aimed_twice(name) => "{name} is aimed twice"
      :centered(name) => "{name} can't be aimed, since it's centered"
      :cannot_slide(name) => "{name} needs a band that stretches or repeats on each side to slide"
    }
  }
}

// The frame around some content is wider or taller than the page, so no move could bring it in.
pub data PageTooSmall { needed_width: Int, needed_height: Int }

PageTooSmall is Shown {
  fn text(self) -> Text {
    "the frame needs a page of at least {@needed_width} by {@needed_height}"
  }
}
