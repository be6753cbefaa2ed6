// Tries the rules in NOTES.md on generated frames. It sees only what a user would, and works out
// what to expect from the markup alone.

import framefit { Aim, AimError, Band, FitError, Frame, Insets, Layout, Piece, Point, Rect }
import ./helpers { Enough, fit_columns, left_pieces, side_ornament, top_pieces }
import ./markup {
  Half, Markup, Roomy, Short, Side, Wish, can_aim, is_centered, is_fixed, is_optional, minimum_of,
  ornaments_in, room_needed, threshold, valid_aims,
}

fn is_dropped(band: Band, layout: Layout) -> Bool {
  band is :ornament(ornament) and layout.dropped.has(ornament.name)
}

// A length times the frame's factor, rounded down.
fn shrunk(length: Int, columns: [Band], rows: [Band], target: Rect) -> Int {
  var result = length
  for (bands, room) in [(columns, target.width), (rows, target.height)] {
    needed = minimum_of(bands)
    if needed > room { result = min(result, Int(i128(length) * room / needed)) }
  }

  result
}

// A piece, as seen along one axis.
data Part { band: Int, source: Int, source_length: Int, start: Int, length: Int }

// Checks one axis, given the pieces along its first row or column.
fn check_axis(bands: [Band], parts: [Part], room: Int, layout: Layout, expected: fn(Int) -> Int) {
  var end = 0
  for part in parts {
    expect part.start == end and part.length > 0
    end += part.length
  }

  expect end == room and parts.map(part => part.band).is_sorted()

  least = if room >= minimum_of(bands) { 1 } else { 0 }
  var source = 0
  for index, band in bands {
    own = parts.filter(part => part.band == index)
    for at, part in own {
      expect part.source == source and 0 < part.source_length <= band.length()
      if band is not :repeat(_) or at < own.size - 1 { expect part.source_length == band.length() }

      if band is :whole_repeats(_) { expect (part.length - own[0].length).abs() <= 1 }
      if is_centered(band) { expect (room - part.length - 2 * part.start) is 0 | 1 }
    }

    if is_dropped(band, layout) {
      expect is_optional(band) and own.is_empty()
    } else if is_fixed(band) {
      expect own.size <= 1 and own.sum(part => part.length) == max(expected(band.length()), least)
    }

    source += band.length()
  }
}

fn check_layout(columns: [Band], rows: [Band], target: Rect, aims: [Aim] = []) {
  frame = Frame.new(columns, rows)
  layout = if aims.is_empty() { frame.fit(target) } else { frame.fit_aimed(target, aims) }
  pieces = layout.pieces()
  expect layout.piece_count() == pieces.size
  expect contains(target, layout.content)
  if target.width == 0 or target.height == 0 {
    expect pieces.is_empty()
    return
  }

  across = top_pieces(layout).map(piece => Part {
    band: piece.column,
    source: piece.source.x,
    source_length: piece.source.width,
    start: piece.destination.x - target.x,
    length: piece.destination.width,
  })

  down = left_pieces(layout).map(piece => Part {
    band: piece.row,
    source: piece.source.y,
    source_length: piece.source.height,
    start: piece.destination.y - target.y,
    length: piece.destination.height,
  })

  check_axis(columns, across, target.width, layout, length => shrunk(length, columns, rows, target))
  check_axis(rows, down, target.height, layout, length => shrunk(length, columns, rows, target))
}

fn contains(outer: Rect, inner: Rect) -> Bool {
  inner.width >= 0
    and inner.height >= 0
    and outer.x <= inner.x
    and inner.x + inner.width <= outer.x + outer.width
    and outer.y <= inner.y
    and inner.y + inner.height <= outer.y + outer.height
}

test "every band is drawn as it was marked" (
  across: Markup,
  down: Markup,
  width: Side,
  height: Side,
  x: i8,
  y: i8,
) {
  check_layout(across.bands("column"), down.bands("row"), Rect { x, y, width, height })
}

test "the rules hold at the far end of an Int" (
  across: Markup,
  down: Markup,
  less: Side,
  divisor: Short,
) {
  unit = Int.max_value() / 160  // No markup is longer than 132 units.
  target = Rect {
    x: less,
    y: Int.min_value(),
    width: Int.max_value() - less,
    height: Int.max_value() / divisor,
  }

  check_layout(across.bands("column", unit), down.bands("row", unit), target)
}

test "painting the pieces paints each pixel once" (
  across: Markup,
  down: Markup,
  width: Side,
  height: Side,
) {
  layout = Frame.new(across.bands("column"), down.bands("row")).fit(Rect { width, height })
  var coats = List.filled(width * height, 0), visited = List<Piece>()
  layout.each_piece(piece => {
    visited.push(piece)
    area = piece.destination
    expect contains(layout.bounds, area)
    for y in area.y..area.y + area.height {
      for x in area.x..area.x + area.width { coats[y * width + x] += 1 }
    }
  })

  expect coats.all(count => count == 1)
  expect visited == layout.pieces()
}

test "visiting stops at the first call that fails" (
  across: Markup,
  down: Markup,
  width: Side,
  height: Side,
  limit: Short,
) {
  layout = Frame.new(across.bands("column"), down.bands("row")).fit(Rect { width, height })
  var visited = List<Piece>(), has_failed = false
  layout.each_piece(piece => {
    visited.push(piece)
    if visited.size == limit { fail Enough {} }
  }) catch _ {
    has_failed = true
  }

  expect visited == layout.pieces().first_items(limit)
  expect has_failed == (layout.piece_count() >= limit)
}

// Work that grew with the square of the bands, or with the bands times the pieces, would run past a
// test's limit.
test "a great many bands of any kind are cheap if they draw nothing" {
  kind = each(0..6)
  many: List<Band> = List.filled_by(100_000, at => {
    match kind {
      0 => :fixed(0)
      1 => :stretch(1)
      2 => :repeat(1)
      3 => :whole_repeats(1)
      4 => side_ornament("{at}", 1)
      else => side_ornament("{at}", 1, :dropped_below(at))
    }
  })

  thin = many + [:stretch(1)]
  layout = if each(true, false) {
    Frame.new(thin, [:repeat(1)]).fit(Rect { width: 1, height: 500_000 })
  } else {
    Frame.new([:repeat(1)], thin).fit(Rect { width: 500_000, height: 1 })
  }

  var visits = 0
  layout.each_piece(_ => { visits += 1 })
  expect visits == 500_000 and layout.pieces().size == visits and layout.piece_count() == visits
}

test "a frame at its artwork's size is just the artwork" (half: Half, center: Short, origin: Side) {
  bands = Markup { first: half, second: (center, :required, half) }.bands("column")
  frame = Frame.new(bands, [:stretch(5)], origin: Point { x: origin, y: -origin })
  layout = frame.fit(frame.artwork())
  if layout.dropped.is_empty() {
    expect layout.pieces().all(piece => piece.source == piece.destination)
  }
}

test "an ornament is shown exactly when it fits beside all that outrank it" (
  across: Markup,
  width: Side,
) {
  bands = across.bands("column")
  layout = fit_columns(bands, width)
  for band in bands {
    own = threshold(band) else continue
    rivals = bands.filter(other => (threshold(other) else own) <= own)
    expect is_dropped(band, layout) == (width < own or width < room_needed(rivals))
  }
}

test "a frame around content is the smallest that has room and keeps its corners" (
  across: Markup,
  down: Markup,
  sides: [Short; 4],
  width: Side,
  height: Side,
) {
  columns = across.bands("column")
  rows = down.bands("row")
  padding = Insets { left: sides[0], top: sides[1], right: sides[2], bottom: sides[3] }
  content = Rect { x: 3, y: -4, width, height }
  layout = Frame.new(columns, rows, padding).surround(content)
  expect contains(layout.content, content)

  expect layout.bounds.width == max(width + padding.left + padding.right, minimum_of(columns))
  expect layout.bounds.height == max(height + padding.top + padding.bottom, minimum_of(rows))
}

test "the default content area is all that the outer fixed bands' pieces leave" (
  across: Markup,
  height: Short,
) {
  columns = across.bands("column")
  frame = Frame.new(columns, [:fixed(7), :stretch(1)])
  for width in 0..=90 {
    layout = frame.fit(Rect { width, height })
    top = top_pieces(layout)
    left = total_width(top.filter(piece => columns[..piece.column + 1].all(is_fixed)))
    right = total_width(top.filter(piece => columns[piece.column..].all(is_fixed)))
    expect (layout.content.x, layout.content.width) == (left, width - left - right)
  }
}

test "at its minimum or above, an axis loses no band, padding or tip's distance" (
  markup: Markup,
  sides: (Short, Short),
  spare: Side,
  other: Short,
) {
  bands = markup.bands("band")
  squeezed: List<Band> = [:fixed(13), :stretch(1)]
  is_across = each(true, false)
  length = minimum_of(bands) + each(0, Int(spare))
  layout = if is_across {
    Frame.new(bands, squeezed, Insets { left: sides.0, right: sides.1 })
      .fit(Rect { width: length, height: other })
  } else {
    Frame.new(squeezed, bands, Insets { top: sides.0, bottom: sides.1 })
      .fit(Rect { width: other, height: length })
  }

  drawn = layout.pieces().map(piece => if is_across { piece.column } else { piece.row })
  for index, band in bands {
    if not is_fixed(band) or is_dropped(band, layout) { continue }
    expect drawn.has(index)

    :ornament(ornament) = band else continue
    (start, _) = ends_of(layout.ornaments[ornament.name], is_across)
    expect (layout.tips[ornament.name] > start) == (ornament.length / 2 > 0)
  }

  (first, last) = ends_of(layout.content, is_across)
  expect first == last or (0 < first and last < length)
}

fn ends_of(area: Rect, is_across: Bool) -> (Int, Int) {
  if is_across { (area.x, area.x + area.width) } else { (area.y, area.y + area.height) }
}

fn total_width(pieces: [Piece]) -> Int { pieces.sum(piece => piece.destination.width) }

test "with the default padding, no narrower frame has room for the content" (
  across: Markup,
  content_width: Side,
) {
  frame = Frame.new(across.bands("column"), [:stretch(1)])
  var width = frame.min_width()
  while frame.fit(Rect { width, height: 1 }).content.width < content_width { width += 1 }
  expect frame.surround(Rect { width: content_width, height: 1 }).bounds.width == width
}

// A panic fails this test, so it shows that whatever can't be fitted is refused properly.
test "any numbers at all are either fitted or refused" (
  markup: Markup,
  extra: Band,
  padding: Insets?,
  origin: Point,
  area: Rect,
) {
  var bands = markup.bands("column")
  bands.insert(0, extra)
  frame = Frame.new(bands, markup.bands("row"), padding, origin) catch _ { return }
  layout = (if each(true, false) { frame.fit(area) } else { frame.surround(area) }) catch _ {
    return
  }

  expect contains(layout.bounds, layout.content)
  expect 0 <= layout.piece_count() <= i128(layout.bounds.width) * layout.bounds.height
}

test "tiny motifs can fill the largest target" (across: Markup, down: Markup, height: Side) {
  frame = Frame.new(across.bands("column"), down.bands("row"))
  layout =
    frame.fit(Rect { width: Int.max_value(), height: each(Int(height) + 1, Int.max_value()) })
  expect contains(layout.bounds, layout.content) and layout.piece_count() >= 1
}

test "every band of an aimed frame is drawn as it was marked" (
  across: Roomy,
  down: Roomy,
  wishes: List<Wish>,
  width: u8,
  height: u8,
) {
  (columns, rows) = (across.bands("column"), down.bands("row"))
  check_layout(
    columns,
    rows,
    Rect { x: -99, y: -70, width, height },
    valid_aims(columns, rows, wishes),
  )
}

test "beside stretches alone, there's never room for another motif" (
  across: Roomy,
  wishes: List<Wish>,
  width: u8,
  height: Short,
) {
  rows: List<Band> = [:fixed(7), :stretch(1)]
  columns = across.bands("column").map(band => {
    if band is :repeat(length) { Band.stretch(length) } else { copy band }
  })

  target = Rect { width: Int(width) * each(1, 9), height }
  aims = valid_aims(columns, rows, wishes, 9)
  layout = Frame.new(columns, rows).fit_aimed(target, aims)
  top = top_pieces(layout)
  var shown = List<Drawn>()
  for index, band in columns {
    if is_dropped(band, layout) { continue }
    shown.push(Drawn {
      band,
      own_length: max(shrunk(band.length(), columns, rows, target), 1),
      length: total_width(top.filter(piece => piece.column == index)),
      is_aimed: band is :ornament(ornament) and aims.any(aim => aim.ornament == ornament.name),
    })
  }

  var counted_room = target.width
  for side in shown.split_where(drawn => is_centered(drawn.band)) {
    // With no aim, the second side counts from the first one's room, and not from its odd unit.
    room = side.sum(drawn => drawn.length)
    counted_room = min(counted_room, room)
    uncounted = if side.any(drawn => drawn.is_aimed) { 0 } else { room - counted_room }
    for run in side.split_where(drawn => drawn.is_aimed) { check_filled(run, uncounted) }
  }
}

data Drawn { band: Band, own_length: Int, length: Int, is_aimed: Bool }

fn check_filled(run: [Drawn], uncounted: Int) {
  stretches = run.filter(drawn => drawn.band is :stretch(_))
  motifs = run.filter(drawn => drawn.band is :whole_repeats(_))
  if stretches.is_empty() or motifs.is_empty() { return }

  bare = stretches.sum(drawn => drawn.length - drawn.own_length) - uncounted
  expect bare < motifs.sum(drawn => drawn.own_length)
}

test "aiming changes no bounds, content, size or dropping" (
  across: Roomy,
  down: Roomy,
  wishes: List<Wish>,
  width: Side,
  height: Side,
) {
  (columns, rows) = (across.bands("column"), down.bands("row"))
  frame = Frame.new(columns, rows)
  aims = valid_aims(columns, rows, wishes)
  area = Rect { width, height }
  (aimed, unaimed) = if each(true, false) {
    (frame.fit_aimed(area, aims), frame.fit(area))
  } else {
    (frame.surround_aimed(area, aims), frame.surround(area))
  }

  expect aimed.bounds == unaimed.bounds and aimed.content == unaimed.content
  expect aimed.dropped == unaimed.dropped and aimed.tips.keys() == unaimed.ornaments.keys()
  expect aimed.ornaments.map((_, shown) => (shown.width, shown.height))
    == unaimed.ornaments.map((_, shown) => (shown.width, shown.height))
}

test "a tip is on its aim, unless no other aim could bring it nearer" (
  across: Roomy,
  wishes: List<Wish>,
  width: Side,
) {
  columns = across.bands("column")
  frame = Frame.new(columns, [:stretch(1)])
  target = Rect { width, height: 1 }
  aims = valid_aims(columns, [:stretch(1)], wishes)
  tips = frame.fit_aimed(target, aims).tips
  for at, aim in aims {
    tip = tips.get(aim.ornament) else continue
    var others = copy aims
    for x in 0..=width {
      others[at].point.x = x
      other = frame.fit_aimed(target, others).tips[aim.ornament]
      expect (tip - aim.point.x).abs() <= (other - aim.point.x).abs()
    }
  }
}

// A panic fails this test too.
test "any ornaments can be aimed anywhere, if they can all slide" (
  across: Roomy,
  down: Markup,
  choices: List<Point?>,
  width: Side,
  height: Side,
) {
  (columns, rows) = (across.bands("column"), down.bands("row"))
  var aims = List<Aim>()
  for at, ornament in ornaments_in(columns + rows).first_items(choices.size) {
    if choices[at] is some(point) { aims.push(Aim { ornament: ornament.name, point }) }
  }

  names = aims.map(aim => copy aim.ornament)
  var is_refused = false
  check_layout(columns, rows, Rect { width, height }, aims) catch AimError(error) {
    expect error is :centered(name) | :cannot_slide(name) and names.has(name)
    is_refused = true
  }

  expect is_refused == not (can_aim(columns, names) and can_aim(rows, names))
}

// Work that grew with the square of the tips or the aims would run past a test's limit.
test "a great many tips and aims are cheap" {
  count = 100_000
  var columns: List<Band> = [:stretch(1)]
  for at in 0..count {
    columns.push(side_ornament("{at}", 2))
    columns.push(:stretch(1))
  }

  var frame = Frame.new(columns, [:stretch(1)])
  for at in 0..count { frame = frame.with_tip("{at}", 0) }

  aims = List.filled_by(count, at => Aim { ornament: "{at}", point: Point { x: 5 * at } })
  layout = frame.fit_aimed(Rect { width: 9 * count, height: 1 }, aims)
  expect aims.all(aim => layout.tips[aim.ornament] == aim.point.x)
}

// A panic fails this test too.
test "any content is either refused as it is with no page, or brought onto a page anywhere" (
  across: Markup,
  down: Markup,
  content: Rect,
  corner: Point,
  spare: (Side, Side),
) {
  frame = Frame.new(across.bands("column"), down.bands("row"))
  unmoved = frame.surround(content) catch error {
    _ = frame.surround_within(content, frame.artwork()) catch FitError(with_page) {
      expect with_page == error
      return
    }

    panic("the content was only refused with no page")
  }

  width = unmoved.bounds.width.saturating_add(spare.0)
  height = unmoved.bounds.height.saturating_add(spare.1)
  page = Rect {
    x: min(corner.x, Int.max_value() - width),
    y: min(corner.y, Int.max_value() - height),
    width,
    height,
  }

  placed = frame.surround_within(content, page)
  expect contains(page, placed.layout.bounds) and contains(placed.layout.content, placed.content)
  expect placed.content.width == content.width and placed.content.height == content.height
}
