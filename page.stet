// Keeps a frame that surrounds content on a page, such as a comic's panel or the screen.

part of framefit

// A frame on a page.
pub data Placement {
  layout: Layout,
  // The content that was given, moved just as far as the frame was. Draw it here, and not in
  // `layout.content`, which is all the room that there is for it and may be larger.
  content: Rect,
}

// Is like `surround_aimed`, but moves the frame and its content the least distance that brings the
// frame inside `page`. The aims stay where they are. A frame that's wider or taller than the page
// is refused.
pub fn Frame.surround_within(self, content: Rect, page: Rect, aims: [Aim] = []) -> Placement
    fails AimError | FitError | PageTooSmall {
  claim never panics
  claim if not @accepts(aims) {
    fails AimError
  } else if not @can_surround(content) or not is_valid_area(page) {
    fails FitError
  } else if @surround(content).bounds.width > page.width
      or @surround(content).bounds.height > page.height {
    fails PageTooSmall
  } else {
    succeeds
  }

  claim if succeeds { page.encloses(result.layout.bounds) }
  claim if succeeds {
    identical(result.layout, @fit_aimed(result.layout.bounds, aims))
  }

  claim if succeeds {
    is_least_move(@surround(content).bounds, result.layout.bounds, page)
  }

  claim if succeeds {
    moves_along(content, result.content, @surround(content).bounds, result.layout.bounds)
  }

  // Coming onto the page never costs the content any of its room.
  claim if succeeds { result.layout.content.encloses(result.content) }

  points = @checked_points(aims)
  unmoved = @bounds_around(content)
  bounds = moved_within(unmoved, page)

  // The distance that the frame moved may not fit in an Int, but the content's place in it does.
  x = bounds.x + (content.x - unmoved.x)
  y = bounds.y + (content.y - unmoved.y)
  Placement { layout: @lay_out(bounds, points), content: Rect { ..content, x, y } }
}

fn moved_within(bounds: Rect, page: Rect) -> Rect fails FitError | PageTooSmall {
  check_area(page)
  if bounds.width > page.width or bounds.height > page.height {
    fail PageTooSmall { needed_width: bounds.width, needed_height: bounds.height }
  }

  Rect {
    ..bounds,
    x: bounds.x.clamp(page.x, page.x + page.width - bounds.width),
    y: bounds.y.clamp(page.y, page.y + page.height - bounds.height),
  }
}

// Whether `to` is `from` moved, and no place on the page is nearer, either across or down.
spec fn is_least_move(from: Rect, to: Rect, page: Rect) -> Bool {
  to.width == from.width and to.height == from.height and every x: Int, y: Int {
    if page.encloses(Rect { ..from, x, y }) {
      (to.x - from.x).abs() <= (x - from.x).abs() and (to.y - from.y).abs() <= (y - from.y).abs()
    }
  }
}

// Whether content keeps its size, and moves just as far as its frame does.
spec fn moves_along(from: Rect, to: Rect, frame_from: Rect, frame_to: Rect) -> Bool {
  to.width == from.width
    and to.height == from.height
    and to.x - from.x == frame_to.x - frame_from.x
    and to.y - from.y == frame_to.y - frame_from.y
}
