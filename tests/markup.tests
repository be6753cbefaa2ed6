// Generates valid markup, and reads it the way that README.md describes.

import framefit { Aim, Band, Ornament, Point, Presence }

pub type Short = Int where 1 <= it <= 12
pub type Side = Int where 0 <= it <= 90
pub type Flexible = stretch(Short) | repeat(Short) | whole(Short)
pub type Need = required | optional | below(Side)
pub type Mark = fixed(Short) | flexible(Flexible) | ornament(Short, Need)
pub type Marks = List<Mark> where it.size <= 2

// Every value of these types is valid markup, since each half has a flexible band.
pub data Half { outer: Marks, flexible: Flexible, inner: Marks }
pub data Markup { first: Half, second: (Short, Need, Half)? }

pub fn Markup.bands(self, prefix: Str, unit: Int = 1) -> List<Band> {
  var bands = List<Band>()
  for mark in @first.marks() { bands.push(mark.band("{prefix}{bands.size}", unit)) }
  if @second is some((length, need, half)) {
    bands.push(:ornament(Ornament {
      name: prefix,
      length: length * unit,
      presence: need.presence(),
    }))

    for mark in half.marks().reversed() { bands.push(mark.band("{prefix}{bands.size}", unit)) }
  }

  bands
}

fn Half.marks(self) -> List<Mark> {
  var marks: List<Mark> = copy @outer[..]
  marks.push(:flexible(@flexible))
  marks.extend(@inner)
  marks
}

fn Mark.band(self, name: Str, unit: Int) -> Band {
  match self {
    :fixed(length) => :fixed(length * unit)
    :flexible(:stretch(length)) => :stretch(length * unit)
    :flexible(:repeat(length)) => :repeat(length * unit)
    :flexible(:whole(length)) => :whole_repeats(length * unit)
    :ornament(length, need) => :ornament(Ornament {
      name,
      length: length * unit,
      is_centered: false,
      presence: need.presence(),
    })
  }
}

fn Need.presence(self) -> Presence {
  match self {
    :required => :required
    :optional => :optional
    :below(length) => :dropped_below(length)
  }
}

pub fn is_fixed(band: Band) -> Bool { band is :fixed(_) | :ornament(_) }

pub fn is_optional(band: Band) -> Bool {
  band is :ornament(ornament) and ornament.presence is not :required
}

pub fn is_centered(band: Band) -> Bool { band is :ornament(ornament) and ornament.is_centered }

pub fn ornaments_in(bands: [Band]) -> List<Ornament> {
  bands.filter_map(band => if band is :ornament(ornament) { ornament } else { none })
}

// The room that the fixed parts need, with a centered ornament in the middle.
pub fn room_needed(bands: [Band]) -> Int {
  center =
    bands.find_where(is_centered) else return bands.filter(is_fixed).sum(band => band.length())
  2 * max(room_needed(bands[..center]), room_needed(bands[center + 1..])) + bands[center].length()
}

// The shortest axis in which the corners keep their size.
pub fn minimum_of(bands: [Band]) -> Int { room_needed(bands.filter(band => not is_optional(band))) }

// Returns the band's threshold, if it's optional.
pub fn threshold(band: Band) -> Int? {
  :ornament(ornament) = band else return none
  if ornament.presence is :dropped_below(length) {
    length
  } else if is_optional(band) {
    0
  } else {
    none
  }
}

// Whether all of these ornaments may be aimed at once. Cutting the bands at them and at any
// centered ornament has to leave a flexible band in every run.
pub fn can_aim(bands: [Band], names: [Text]) -> Bool {
  if bands.any(band => is_centered(band) and is_among(band, names)) { return false }
  bands
    .split_where(band => is_centered(band) or is_among(band, names))
    .all(run => not run.all(is_fixed))
}

fn is_among(band: Band, names: [Text]) -> Bool {
  band is :ornament(ornament) and names.has(ornament.name)
}

// An ornament with a flexible band after it, which `Markup` seldom has more than one of.
pub data Slider { length: Short, need: Need, after: Flexible }
pub type Sliders = List<Slider> where it.size <= 3

// Markup with room to slide. It has sliders after its first flexible band, and after its last.
pub data Roomy { markup: Markup, early: Sliders, late: Sliders }

pub fn Roomy.bands(self, prefix: Str, unit: Int = 1) -> List<Band> {
  bands = @markup.bands(prefix, unit)
  first = (bands.find_where(band => not is_fixed(band)) else never) + 1
  last = (bands.find_last_where(band => not is_fixed(band)) else never) + 1
  var roomy: List<Band> = copy bands[..first]
  add_sliders(edit roomy, @early, "{prefix} early", unit)
  roomy.extend(bands[first..last])
  add_sliders(edit roomy, @late, "{prefix} late", unit)
  roomy.extend(bands[last..])
  roomy
}

fn add_sliders(edit bands: List<Band>, sliders: [Slider], prefix: Str, unit: Int) {
  for at, slider in sliders {
    bands.push(Mark.ornament(slider.length, slider.need).band("{prefix}{at}", unit))
    bands.push(Mark.flexible(slider.after).band("", unit))
  }
}

// Picks an ornament by its number, and says where to aim it.
pub data Wish { ornament: u8, x: i8, y: i8 }

// The wishes as aims, leaving out each one that would be refused.
pub fn valid_aims(columns: [Band], rows: [Band], wishes: [Wish], unit: Int = 1) -> List<Aim> {
  ornaments = ornaments_in(columns + rows)
  var aims = List<Aim>()
  if ornaments.is_empty() { return aims }
  for wish in wishes {
    name = ornaments[wish.ornament % ornaments.size].name
    if aims.any(aim => aim.ornament == name) { continue }
    names = aims.map(aim => copy aim.ornament) + [name]
    if can_aim(columns, names) and can_aim(rows, names) {
      aims.push(Aim { ornament: name, point: Point { x: wish.x * unit, y: wish.y * unit } })
    }
  }

  aims
}
