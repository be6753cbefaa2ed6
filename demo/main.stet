// Draws frames in the terminal. The artwork is text, and each character stands in for a pixel.

import framefit { Aim, Band, Frame, Insets, Layout, Ornament, Point, Rect }

type Picture = List<List<Char>>

const bubble_art = """
  ╭────────╮
  │        │
  ╰─╮ ╭────╯
    │/
  """

fn bubble() -> Frame {
  tail = Ornament { name: "tail", length: 3, is_centered: false, presence: :optional }
  Frame.new(
    columns: [:fixed(1), :stretch(1), :ornament(tail), :stretch(4), :fixed(1)],
    rows: [:fixed(1), :stretch(1), :fixed(2)],
    padding: Insets { left: 2, top: 1, right: 2, bottom: 2 },
  ).with_tip("tail", 0)
}

const certificate_art = """
  ╔═╗      ╭─◆─╮      ╔═╗
  ╚═╬══<>══╯   ╰══<>══╬═╝
    ║                 ║
    ◇                 ◇
    ║                 ║
  ╔═╬══<>═══╡§╞═══<>══╬═╗
  ╚═╝                 ╚═╝
  """

fn certificate() -> Frame {
  corner: Band = :fixed(3)
  crest = Ornament { name: "crest", length: 5, presence: :dropped_below(23) }

  // The stretching bands take up what's left over, so the motifs never have to be scaled.
  edge: List<Band> = [:stretch(1), :whole_repeats(4), :stretch(1)]
  var columns: List<Band> = [corner]
  columns.extend(edge)
  columns.push(:ornament(crest))
  columns.extend(edge)
  columns.push(corner)
  Frame.new(columns, rows: [:fixed(2), :repeat(2), :fixed(3)])
}

fn picture_of(text: Str) -> Picture {
  var picture = text.lines().map(line => line.char_list())
  width = picture.map(row => row.size).max() else 0
  for edit row in picture { row.grow_to(width, ' ') }
  picture
}

// Copies each piece to a new picture. With real images, this is one scaled draw call for each.
fn draw(art: Str, layout: Layout) -> Picture {
  artwork = picture_of(art)
  bounds = layout.bounds
  var picture = List.filled(bounds.height, List.filled(bounds.width, Char(' ')))
  for piece in layout.pieces() {
    from = piece.source
    to = piece.destination
    for y in 0..to.height {
      line = artwork[from.y + y * from.height / to.height]
      for x in 0..to.width {
        picture[to.y - bounds.y + y][to.x - bounds.x + x] = line[from.x + x * from.width / to.width]
      }
    }
  }

  picture
}

fn print(picture: Picture) {
  for row in picture {
    var line = ""
    for char in row { line.push_char(char) }
    Console.print(line.trim_end())
  }
}

fn print_around(text: Str, art: Str, frame: Frame, aims: [Aim] = []) -> ignorable Layout {
  lines = picture_of(text)
  layout =
    frame.surround_aimed(Rect { width: lines.first()?.size else 0, height: lines.size }, aims)

  // The text is at (0, 0), so the frame begins above and to the left of that.
  var picture = draw(art, layout)
  for y, line in lines {
    for x, char in line { picture[y - layout.bounds.y][x - layout.bounds.x] = char }
  }

  print(picture)
  layout
}

// Prints a bubble whose tail points at a speaker, who stands this far from the start of the text.
fn print_speech(text: Str, speaker_x: Int) {
  aim = Aim { ornament: "tail", point: Point { x: speaker_x } }
  layout = print_around(text, bubble_art, bubble(), [aim])
  Console.print(" ".repeat(speaker_x - layout.bounds.x) + "@")
}

fn main() {
  print_around("Hi!", bubble_art, bubble())
  print_around("Drawn once,\nand needed at every size.", bubble_art, bubble())
  for speaker_x in [2, 15, 30] { print_speech("The tail follows me.", speaker_x) }
  for (width, height) in [(53, 10), (31, 7), (20, 5)] {
    print(draw(certificate_art, certificate().fit(Rect { width, height })))
  }
}
