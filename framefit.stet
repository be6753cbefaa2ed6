// Fits a decorated frame, such as a button, a speech bubble or a certificate's border, to any size.
//
// Mark the artwork's columns and rows in a Frame, fit that to a target, and draw each piece of the
// Layout that comes back. The package never sees the picture itself.
//
// The other calls are in layout.stet, tips.stet, aims.stet and page.stet.

pub module

part layout, tips, aims, page, fitting, shrinking, goals, ornaments
part proved, proofs/frame, proofs/aims

import ./axis { Axis }
import ./band {
  can_all_slide, can_slide, has_distinct_names, is_valid_markup, kind_of, room_needed,
}
import ./errors
import ./geometry { Extent, horizontal, rect_of, vertical }
import ./lengths { Length, is_centered, max_int, once_within }
import ./scale { Factor, Scale, full_size }
import ./side { Goals, are_nearest, can_give_way, divides }
import ./span {
  Span, Strip, all_strips, are_in_line, covers_exactly, each_strip, follow_bands, spans_over,
  strips_of, strips_over,
}

pub type AimError = errors.AimError
pub type Band = band.Band
pub type Direction = errors.Direction
pub type FitError = errors.FitError
pub type FrameError = errors.FrameError
pub type Insets = geometry.Insets
pub type Ornament = band.Ornament
pub type PageTooSmall = errors.PageTooSmall
pub type Point = geometry.Point
pub type Presence = band.Presence
pub type Rect = geometry.Rect
pub type TipError = errors.TipError

// Artwork that has been marked up. Make one for each picture, and fit it as often as you like.
pub type Frame {
  columns: Axis,
  rows: Axis,
  // Every ornament, by its name. The columns' come first, and each axis's are in the artwork's
  // order.
  ornaments: Map<Text, Measures>,
}
  claim has_distinct_names(@columns.bands) and has_distinct_names(@rows.bands)
  claim every name: Text {
    not (@columns.has_ornament(name) and @rows.has_ornament(name))
  }
  claim every name: Text {
    @ornaments.has(name) == (@columns.has_ornament(name) or @rows.has_ornament(name))
  }
  claim are_measured(@columns.bands, @ornaments) and are_measured(@rows.bands, @ornaments)

// The columns run from left to right and the rows from top to bottom, with no gaps.
//
// `padding` is the distance from the frame's outer edges to its content. Without it, the content
// runs from the first flexible band to the last. If the artwork is part of a sprite sheet, `origin`
// is its top left corner there.
pub fn Frame.new(
  columns: [Band],
  rows: [Band],
  padding: Insets? = none,
  origin: Point = Point {},
) -> Frame fails FrameError {
  claim never panics
  claim succeeds
    == (is_valid_markup(columns, origin.x)
      and is_valid_markup(rows, origin.y)
      and (padding else Insets {}).is_valid()
      and has_distinct_names(columns + rows))

  claim if succeeds {
    result.columns.bands == columns and result.columns.origin == origin.x
  }

  claim if succeeds { result.rows.bands == rows and result.rows.origin == origin.y }
  claim if succeeds {
    if padding is some(insets) {
      result.columns.has_padding(insets.left, insets.right)
        and result.rows.has_padding(insets.top, insets.bottom)
    } else {
      result.columns.padding is none and result.rows.padding is none
    }
  }

  claim if succeeds {
    every band in columns + rows {
      if band is :ornament(ornament) { result.tip_distance(ornament.name) == ornament.length / 2 }
    }
  }

  Frame {
    columns: Axis.new(
      :columns,
      columns,
      padding.map(insets => (insets.left, insets.right)),
      origin.x,
    ),
    rows: Axis.new(:rows, rows, padding.map(insets => (insets.top, insets.bottom)), origin.y),
    ornaments: index_ornaments(columns + rows),
  }
}

// The part of the picture that the bands cover. Every piece's source is inside it.
pub fn Frame.artwork(self) -> Rect {
  claim result.x == @columns.origin and result.width == @columns.bands.sum(band => band.length())
  claim result.y == @rows.origin and result.height == @rows.bands.sum(band => band.length())

  Rect {
    x: @columns.origin,
    y: @rows.origin,
    width: @columns.artwork_length,
    height: @rows.artwork_length,
  }
}

// The narrowest target in which the corners keep their size.
pub fn Frame.min_width(self) -> Int {
  claim result == room_needed(@columns.bands, none)

  @columns.min_length
}

// The shortest target in which the corners keep their size.
pub fn Frame.min_height(self) -> Int {
  claim result == room_needed(@rows.bands, none)

  @rows.min_length
}

// Lays the frame out so that it covers `target` exactly.
pub fn Frame.fit(self, target: Rect) -> Layout fails FitError {
  claim never panics
  claim succeeds == is_valid_area(target)
  claim if succeeds { result.bounds == target and @lists_ornaments(result) }
  claim if succeeds { @pads_content(result, @scales_for(target)) }
  claim if succeeds and target.width >= @min_width() and target.height >= @min_height() {
    @pads_content(result, unshrunk)
  }

  @lay_out(target, Map())
}

// Lays out the smallest frame that has room for `content` and keeps its corners at full size. The
// content stays where it is, and the layout's `bounds` say where the frame went.
pub fn Frame.surround(self, content: Rect) -> Layout fails FitError {
  claim never panics
  claim succeeds == @can_surround(content)
  claim if succeeds { result.content.encloses(content) }
  claim if succeeds { identical(result, @fit(result.bounds)) }
  claim if succeeds {
    result.bounds.x == @columns.outer_start(content.x, content.width, result.bounds.width)
      and result.bounds.y == @rows.outer_start(content.y, content.height, result.bounds.height)
  }

  claim if succeeds {
    result.bounds.width == max(@columns.padded(content.width, result.bounds.width), @min_width())
      and result.bounds.height
        == max(@rows.padded(content.height, result.bounds.height), @min_height())
  }

  claim if succeeds {
    @columns.is_shortest_around(content.width, result.bounds.width)
      and @rows.is_shortest_around(content.height, result.bounds.height)
  }

  @fit(@bounds_around(content))
}
