// Generates valid markup, and reads it the way that README.md describes.

import framefit { Band, Ornament, Presence }

pub type Short = Int where 1 <= it <= 12
pub type Side = Int where 0 <= it <= 90
pub type Flexible = stretch(Short) | repeat(Short) | whole(Short)
pub type Need = required | optional | below(Side)
pub type Mark = fixed(Short) | flexible(Flexible) | ornament(Short, Need)
pub type Marks = List<Mark> where it.size <= 2

// Every value of these types is valid markup, since each half has a flexible band.
pub data Half { outer: Marks, flexible: Flexible, inner: Marks }
pub data Markup { first: Half, second: (Short, Need, Half)? }

pub fn Markup.bands(self, prefix: Str, unit: Int = 1) -> List<Band> {
  var bands = List<Band>()
  for mark in @first.marks() { bands.push(mark.band("{prefix}{bands.size}", unit)) }
  if @second is some((length, need, half)) {
    bands.push(:ornament(Ornament {
      name: prefix,
      length: length * unit,
      presence: need.presence(),
    }))

    for mark in half.marks().reversed() { bands.push(mark.band("{prefix}{bands.size}", unit)) }
  }

  bands
}

fn Half.marks(self) -> List<Mark> {
  var marks: List<Mark> = copy @outer[..]
  marks.push(:flexible(@flexible))
  marks.extend(@inner)
  marks
}

fn Mark.band(self, name: Str, unit: Int) -> Band {
  match self {
    :fixed(length) => :fixed(length * unit)
    :flexible(:stretch(length)) => :stretch(length * unit)
    :flexible(:repeat(length)) => :repeat(length * unit)
    :flexible(:whole(length)) => :whole_repeats(length * unit)
    :ornament(length, need) => :ornament(Ornament {
      name,
      length: length * unit,
      is_centered: false,
      presence: need.presence(),
    })
  }
}

fn Need.presence(self) -> Presence {
  match self {
    :required => :required
    :optional => :optional
    :below(length) => :dropped_below(length)
  }
}

pub fn is_fixed(band: Band) -> Bool { band is :fixed(_) | :ornament(_) }

pub fn is_optional(band: Band) -> Bool {
  band is :ornament(ornament) and ornament.presence is not :required
}

pub fn is_centered(band: Band) -> Bool { band is :ornament(ornament) and ornament.is_centered }

pub fn ornaments_in(bands: [Band]) -> List<Ornament> {
  bands.filter_map(band => if band is :ornament(ornament) { ornament } else { none })
}

// The room that the fixed parts need, with a centered ornament in the middle.
pub fn room_needed(bands: [Band]) -> Int {
  center =
    bands.find_where(is_centered) else return bands.filter(is_fixed).sum(band => band.length())
  2 * max(room_needed(bands[..center]), room_needed(bands[center + 1..])) + bands[center].length()
}

// Returns the band's threshold, if it's optional.
pub fn threshold(band: Band) -> Int? {
  :ornament(ornament) = band else return none
  if ornament.presence is :dropped_below(length) {
    length
  } else if is_optional(band) {
    0
  } else {
    none
  }
}
