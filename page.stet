// Keeps a frame that surrounds content on a page, such as a comic's panel or the screen.

part of framefit

// A frame on a page.
pub data Placement {
  layout: Layout,
  // The content that was given, moved just as far as the frame was. Draw it here, and not in
  // `layout.content`, which is all the room that there is for it and may be larger.
  content: Rect,
}

// Is like `surround_aimed`, but moves the frame and its content the least distance that brings the
// frame inside `page`. The aims stay where they are. A frame that's wider or taller than the page
// is refused.
pub fn Frame.surround_within(self, content: Rect, page: Rect, aims: [Aim] = []) -> Placement
    fails AimError | FitError | PageTooSmall {
  points = @checked_points(aims)
  unmoved = @bounds_around(content)
  bounds = moved_within(unmoved, page)

  // The distance that the frame moved may not fit in an Int, but the content's place in it does.
  x = bounds.x + (content.x - unmoved.x)
  y = bounds.y + (content.y - unmoved.y)
  Placement { layout: @lay_out(bounds, points), content: Rect { ..content, x, y } }
}

fn moved_within(bounds: Rect, page: Rect) -> Rect fails FitError | PageTooSmall {
  check_area(page)
  if bounds.width > page.width or bounds.height > page.height {
    fail PageTooSmall { needed_width: bounds.width, needed_height: bounds.height }
  }

  Rect {
    ..bounds,
    x: bounds.x.clamp(page.x, page.x + page.width - bounds.width),
    y: bounds.y.clamp(page.y, page.y + page.height - bounds.height),
  }
}
