// A slow, plain version of `fit` and `fit_aimed`, written from README.md and NOTES.md. It shares
// only `Band.length` with the package, which has to give exactly the same pieces, content area,
// ornaments and tips. It also has a plain version of moving a frame onto a page.

import framefit { Aim, Band, Frame, Insets, Ornament, PageTooSmall, Piece, Point, Rect }
import ./markup {
  Markup, Roomy, Short, Side, Wish, is_centered, is_fixed, minimum_of, ornaments_in, room_needed,
  threshold, valid_aims,
}

// `least` is the least that it makes of a length that isn't 0.
data Fraction { top: Int, bottom: Int, least: Int = 0 }

fn Fraction.times(self, length: Int) -> Int {
  if length == 0 { 0 } else { max(Int(i128(length) * @top / @bottom), @least) }
}

fn Fraction.along(self, bands: [Band], room: Int) -> Fraction {
  is_short = room < minimum_of(bands)
  Fraction { ..self, least: if is_short { 0 } else { 1 } }
}

fn factor_for(columns: [Band], rows: [Band], target: Rect) -> Fraction {
  var factor = Fraction { top: 1, bottom: 1 }
  for (bands, room) in [(columns, target.width), (rows, target.height)] {
    needed = minimum_of(bands)
    if i128(needed) * factor.top > i128(room) * factor.bottom {
      factor = Fraction { top: room, bottom: needed }
    }
  }

  factor
}

fn is_shown(band: Band, bands: [Band], room: Int) -> Bool {
  own = threshold(band) else return true
  room >= own and room >= room_needed(bands.filter(other => (threshold(other) else own) <= own))
}

fn motif(band: Band, factor: Fraction) -> Int { max(factor.times(band.length()), 1) }

fn is_whole(band: Band) -> Bool { band is :whole_repeats(_) }

fn fills_any_length(band: Band) -> Bool { band is :stretch(_) | :repeat(_) }

fn repeat_count(run: [Band], room: Int, factor: Fraction) -> Int {
  slack = room - run.filter(is_fixed).sum(band => factor.times(band.length()))
  flexible = run.filter(band => not is_fixed(band)).sum(band => motif(band, factor))
  var count = 0
  while i128(flexible) * (2 * count + 1) <= 2 * i128(slack) { count += 1 }
  if not run.any(fills_any_length) { return max(count, 1) }

  motifs = run.filter(is_whole).sum(band => motif(band, factor))
  while i128(motifs) * count > slack { count -= 1 }
  if motifs == 0 or run.any(band => band is :repeat(_)) { return count }

  stretches = run.filter(band => band is :stretch(_)).sum(band => motif(band, factor))
  while slack - i128(motifs) * (count + 1) >= stretches { count += 1 }
  count
}

// What a band is given: its length, and the count that it uses if it's made of whole repeats.
data Share { length: Int, count: Int }

// The shares of bands that have no centered ornament among them.
fn run_shares(run: [Band], room: Int, count: Int, factor: Fraction) -> List<Share> {
  keeps_motifs = run.any(fills_any_length)
  weights = run.map(band => {
    if is_fixed(band) or (is_whole(band) and keeps_motifs) { 0 } else { band.length() }
  })

  var lengths = run.map(band => {
    if is_fixed(band) { return factor.times(band.length()) }
    if is_whole(band) and keeps_motifs { count * motif(band, factor) } else { 0 }
  })

  per_weight = Fraction { top: room - lengths.sum(), bottom: weights.sum() }
  for at in 0..run.size {
    lengths[at] += per_weight.times(weights[..at + 1].sum()) - per_weight.times(weights[..at].sum())
  }

  lengths.map(length => Share { length, count })
}

fn fixed_room(bands: [Band], factor: Fraction) -> Int {
  bands.filter(is_fixed).sum(band => factor.times(band.length()))
}

// Where each aimed ornament would like to start, by its name. It's measured from the target's edge.
type Starts = Map<Text, i128>

fn wanted(band: Band, starts: Starts) -> i128? {
  if band is :ornament(ornament) { starts.get(ornament.name) } else { none }
}

// The shares of a side that begins at `edge`. It settles the first aimed ornament, and then treats
// all that follows as a side of its own.
fn side_shares(
  side: [Band],
  edge: Int,
  room: Int,
  counted: Int,
  factor: Fraction,
  starts: Starts,
) -> List<Share> {
  at = side.find_where(band => wanted(band, starts) is not none)
    else return run_shares(side, room, repeat_count(side, counted, factor), factor)

  run = side[..at]
  ideal = (wanted(side[at], starts) else never) - edge
  before = Int(min(max(ideal, fixed_room(run, factor)), room - fixed_room(side[at..], factor)))
  length = factor.times(side[at].length())
  rest = room - before - length
  var shares = run_shares(run, before, repeat_count(run, before, factor), factor)
  shares.push(Share { length, count: 1 })
  shares + side_shares(side[at + 1..], edge + before + length, rest, rest, factor, starts)
}

fn shares_of(shown: [Band], room: Int, factor: Fraction, starts: Starts) -> List<Share> {
  center =
    shown.find_where(is_centered) else return side_shares(shown, 0, room, room, factor, starts)

  middle = factor.times(shown[center].length())
  half = (room - middle) / 2
  (left, right) = (shown[..center], shown[center + 1..])
  var shares = side_shares(left, 0, half, half, factor, starts)
  shares.push(Share { length: middle, count: 1 })
  shares + side_shares(right, half + middle, room - middle - half, half, factor, starts)
}

// The source length and the drawn length of each copy of a band.
fn copies_of(band: Band, share: Share, factor: Fraction) -> List<(Int, Int)> {
  var copies = List<(Int, Int)>()
  if band is :repeat(_) {
    pitch = motif(band, factor)
    var left = share.length
    while left > 0 {
      drawn = min(left, pitch)
      copies.push((Int((i128(band.length()) * drawn + pitch - 1) / pitch), drawn))
      left -= drawn
    }
  } else {
    count = if is_whole(band) { share.count } else { 1 }
    per_copy = Fraction { top: share.length, bottom: count }
    for at in 0..count {
      drawn = per_copy.times(at + 1) - per_copy.times(at)
      if drawn > 0 { copies.push((band.length(), drawn)) }
    }
  }

  copies
}

// A piece, as seen along one axis. Its positions are from the artwork's edge and the target's.
data Part { band: Size, source: Int, source_length: Int, start: Int, length: Int }

data Interval { start: Int, length: Int }

data Placed {
  parts: List<Part> = [],
  ornaments: Map<Text, Interval> = Map(),
  dropped: List<Text> = [],
}

fn place(bands: [Band], room: Int, factor: Fraction, starts: Starts) -> Placed {
  var shares = shares_of(bands.filter(band => is_shown(band, bands, room)), room, factor, starts)
  var placed = Placed {}, start = 0
  for index, band in bands {
    if band is :ornament(ornament) {
      if not is_shown(band, bands, room) {
        placed.dropped.push(ornament.name)
        continue
      }

      placed.ornaments[ornament.name] = Interval { start, length: shares[0].length }
    }

    source = bands[..index].sum(earlier => earlier.length())
    for (source_length, length) in copies_of(band, shares.remove(0), factor) {
      placed.parts.push(Part { band: index, source, source_length, start, length })
      start += length
    }
  }

  placed
}

fn leading_fixed(bands: [Band], factor: Fraction) -> Int {
  if not is_fixed(bands[0]) { return 0 }
  factor.times(bands[0].length()) + leading_fixed(bands[1..], factor)
}

// The padding at the two ends of an axis.
fn padding_of(bands: [Band], given: (Int, Int)?, room: Int, factor: Fraction) -> (Int, Int) {
  if given is some((before, after)) { return (factor.times(before), factor.times(after)) }
  shown = bands.filter(band => is_shown(band, bands, room))
  (leading_fixed(shown, factor), leading_fixed(shown.reversed(), factor))
}

fn between(padding: (Int, Int), room: Int) -> Interval {
  (before, after) = padding
  if before + after <= room {
    return Interval { start: before, length: room - before - after }
  }

  Interval { start: Fraction { top: before, bottom: before + after }.times(room), length: 0 }
}

fn content_of(
  columns: [Band],
  rows: [Band],
  padding: Insets?,
  target: Rect,
  x_factor: Fraction,
  y_factor: Fraction,
) -> Rect {
  sides = padding.map(insets => (insets.left, insets.right))
  ends = padding.map(insets => (insets.top, insets.bottom))
  across = between(padding_of(columns, sides, target.width, x_factor), target.width)
  down = between(padding_of(rows, ends, target.height, y_factor), target.height)
  Rect {
    x: target.x + across.start,
    y: target.y + down.start,
    width: across.length,
    height: down.length,
  }
}

fn pieces_of(across: Placed, down: Placed, origin: Point, target: Rect) -> List<Piece> {
  down.parts.flat_map(row => across.parts.map(column => Piece {
    source: Rect {
      x: origin.x + column.source,
      y: origin.y + row.source,
      width: column.source_length,
      height: row.source_length,
    },
    destination: Rect {
      x: target.x + column.start,
      y: target.y + row.start,
      width: column.length,
      height: row.length,
    },
    column: column.band,
    row: row.band,
  }))
}

fn ornaments_of(across: Placed, down: Placed, target: Rect) -> Map<Text, Rect> {
  var areas = Map<Text, Rect>()
  for name, column in across.ornaments {
    areas[name] = Rect { ..target, x: target.x + column.start, width: column.length }
  }

  for name, row in down.ornaments {
    areas[name] = Rect { ..target, y: target.y + row.start, height: row.length }
  }

  areas
}

// How far an ornament's tip is from its start, once it has shrunk.
fn tip_offset(ornament: Ornament, marked: Map<Text, Int>, factor: Fraction) -> Int {
  factor.times(marked.get(ornament.name) else ornament.length / 2)
}

fn tips_of(
  bands: [Band],
  placed: Placed,
  marked: Map<Text, Int>,
  factor: Fraction,
  edge: Int,
) -> List<(Text, Int)> {
  ornaments_in(bands).filter_map(ornament => {
    area = try placed.ornaments.get(ornament.name)
    (ornament.name, edge + area.start + tip_offset(ornament, marked, factor))
  })
}

fn compare(
  columns: [Band],
  rows: [Band],
  padding: Insets?,
  origin: Point,
  target: Rect,
  marked: Map<Text, Int> = Map(),
  aims: [Aim] = [],
) {
  x_factor = factor_for(columns, rows, target).along(columns, target.width)
  y_factor = factor_for(columns, rows, target).along(rows, target.height)
  var starts = Starts()
  for ornament in ornaments_in(columns + rows) {
    aim = aims.first_where(aim => aim.ornament == ornament.name) else continue
    is_column = columns.has(:ornament(ornament))
    from_edge = if is_column { i128(aim.point.x) - target.x } else { i128(aim.point.y) - target.y }
    factor = if is_column { x_factor } else { y_factor }
    starts[ornament.name] = from_edge - tip_offset(ornament, marked, factor)
  }

  across = place(columns, target.width, x_factor, starts)
  down = place(rows, target.height, y_factor, starts)
  pieces = pieces_of(across, down, origin, target)

  var frame = Frame.new(columns, rows, padding, origin)
  for name, distance in marked { frame = frame.with_tip(name, distance) }

  layout = if aims.is_empty() { frame.fit(target) } else { frame.fit_aimed(target, aims) }
  expect layout.pieces() == pieces
  expect layout.piece_count() == pieces.size
  expect layout.ornaments == ornaments_of(across, down, target)
  expect layout.tips == Map.of_pairs(
    tips_of(columns, across, marked, x_factor, target.x)
      + tips_of(rows, down, marked, y_factor, target.y)
  )
  expect layout.dropped == across.dropped + down.dropped
  expect layout.content == content_of(columns, rows, padding, target, x_factor, y_factor)

  var visited = List<Piece>()
  layout.each_piece(piece => visited.push(piece))
  expect visited == pieces
}

type Inset = Int where 0 <= it <= 30

fn insets_of(sides: [Inset; 4]?, unit: Int = 1) -> Insets? {
  [left, top, right, bottom] = try sides
  Insets { left: left * unit, top: top * unit, right: right * unit, bottom: bottom * unit }
}

test "a layout is exactly the model's" (
  across: Markup,
  down: Markup,
  sides: [Inset; 4]?,
  origin: (i8, i8),
  corner: (i8, i8),
  width: Side,
  height: Side,
) {
  compare(
    across.bands("column"),
    down.bands("row"),
    insets_of(sides),
    Point { x: origin.0, y: origin.1 },
    Rect { x: corner.0, y: corner.1, width, height },
  )
}

// Counts change and ornaments drop at exact widths, which a generated width seldom hits.
test "it's the model's at every width, whether or not the rows shrink it" (
  across: Markup,
  sides: [Inset; 4]?,
  height: Short,
) {
  columns = across.bands("column")
  for width in 0..=90 {
    compare(columns, [:fixed(7), :stretch(1)], insets_of(sides), Point {}, Rect { width, height })
  }
}

test "it's the model's where products don't fit in an Int" (
  across: Markup,
  down: Markup,
  sides: [Inset; 4]?,
  less: Side,
  divisors: (Short, Short),
) {
  unit = Int.max_value() / 160  // No markup is longer than 132 units.
  compare(
    across.bands("column", unit),
    down.bands("row", unit),
    insets_of(sides, unit),
    Point { x: Int.min_value(), y: less },
    Rect {
      x: less,
      y: Int.min_value(),
      width: Int.max_value() / divisors.0 - less,
      height: Int.max_value() / divisors.1,
    },
  )
}

// Gives the first few ornaments a tip, which is so many twelfths of the way along.
fn tips_for(bands: [Band], twelfths: [u8]) -> Map<Text, Int> {
  var marked = Map<Text, Int>()
  for at, ornament in ornaments_in(bands).first_items(twelfths.size) {
    marked[ornament.name] = Fraction { top: twelfths[at] % 13, bottom: 12 }.times(ornament.length)
  }

  marked
}

test "tips that were marked land where the model's do" (
  across: Markup,
  down: Markup,
  twelfths: List<u8>,
  corner: (i8, i8),
  width: Side,
  height: Side,
) {
  (columns, rows) = (across.bands("column"), down.bands("row"))
  target = Rect { x: corner.0, y: corner.1, width, height }
  compare(columns, rows, none, Point {}, target, tips_for(columns + rows, twelfths))
}

type Wide = Int where 0 <= it <= 200

test "an aimed layout is exactly the model's" (
  across: Roomy,
  down: Roomy,
  twelfths: List<u8>,
  wishes: List<Wish>,
  sides: [Inset; 4]?,
  corner: (i8, i8),
  width: Wide,
  height: Wide,
) {
  (columns, rows) = (across.bands("column"), down.bands("row"))
  target = Rect { x: corner.0 / 2 - 64, y: corner.1 / 2 - 64, width, height }
  marked = tips_for(columns + rows, twelfths)
  compare(
    columns,
    rows,
    insets_of(sides),
    Point {},
    target,
    marked,
    valid_aims(columns, rows, wishes),
  )
}

test "it's the model's as one aim sweeps across the frame, and the others stay" (
  across: Roomy,
  wishes: List<Wish>,
  width: Side,
  height: Short,
) {
  columns = across.bands("column")
  var aims = valid_aims(columns, [:stretch(1)], wishes)
  if aims.is_empty() { return }
  for x in -1..=width + 1 {
    aims[0].point.x = x
    compare(columns, [:fixed(7), :stretch(1)], none, Point {}, Rect { width, height }, aims: aims)
  }
}

test "an aimed layout is the model's at the far ends of an Int" (
  across: Roomy,
  down: Roomy,
  twelfths: List<u8>,
  wishes: List<Wish>,
  less: Side,
  divisors: (Short, Short),
) {
  unit = Int.max_value() / 280  // No roomy markup is longer than 276 units.
  (columns, rows) = (across.bands("column", unit), down.bands("row", unit))
  target = Rect {
    x: less,
    y: Int.min_value(),
    width: Int.max_value() / divisors.0 - less,
    height: Int.max_value() / divisors.1,
  }

  aims = valid_aims(columns, rows, wishes, Int.max_value() / 128)
  compare(columns, rows, none, Point {}, target, tips_for(columns + rows, twelfths), aims)
}

// The shortest move that brings an interval inside another, found by trying each in turn.
fn least_move(inner: Interval, outer: Interval) -> Int? {
  for distance in 0..=(inner.start - outer.start).abs() + outer.length {
    for move in [-distance, distance] {
      start = inner.start + move
      if outer.start <= start and start + inner.length <= outer.start + outer.length { return move }
    }
  }

  none
}

fn horizontal(rect: Rect) -> Interval { Interval { start: rect.x, length: rect.width } }

fn vertical(rect: Rect) -> Interval { Interval { start: rect.y, length: rect.height } }

fn moved(rect: Rect, x: Int, y: Int) -> Rect { Rect { ..rect, x: rect.x + x, y: rect.y + y } }

test "a frame on a page makes the model's move, and is fitted there with the same aims" (
  across: Roomy,
  down: Roomy,
  wishes: List<Wish>,
  sides: [Inset; 4]?,
  size: (Side, Side),
  corner: (i8, i8),
  spare: (Side, Side),
) {
  (columns, rows) = (across.bands("column"), down.bands("row"))
  frame = Frame.new(columns, rows, insets_of(sides))
  aims = valid_aims(columns, rows, wishes)
  content = Rect { x: corner.0, y: corner.1, width: size.0, height: size.1 }
  unmoved = frame.surround(content).bounds
  page = Rect {
    x: -60,
    y: -40,
    width: each(max(unmoved.width - 1, 0), unmoved.width + spare.0),
    height: each(max(unmoved.height - 1, 0), unmoved.height + spare.1),
  }

  (some(x), some(y)) = (
    least_move(horizontal(unmoved), horizontal(page)),
    least_move(vertical(unmoved), vertical(page)),
  ) else {
    expect frame.surround_within(content, page, aims) fails PageTooSmall { .. }
    return
  }

  placed = frame.surround_within(content, page, aims)
  expect placed.content == moved(content, x, y)

  (layout, fitted) = (placed.layout, frame.fit_aimed(moved(unmoved, x, y), aims))
  expect layout.bounds == fitted.bounds and layout.content == fitted.content
  expect layout.pieces() == fitted.pieces() and layout.tips == fitted.tips
  expect layout.ornaments == fitted.ornaments and layout.dropped == fitted.dropped
}
