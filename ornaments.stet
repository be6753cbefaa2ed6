// A frame's ornaments by their names.

part of framefit

// An ornament's length in the artwork, and its tip's distance from the start of its band there.
data Measures { length: Length, tip: Length } where tip <= length

// Refuses a name that's used twice. Every ornament's tip begins in its middle.
fn index_ornaments(bands: [Band]) -> Map<Text, Measures> {
  proved require every band in bands {
    if band is :ornament(ornament) { ornament.length >= 0 }
  }

  claim never panics
  claim succeeds == has_distinct_names(bands)
  claim if succeeds {
    every name: Text {
      result.has(name) == any band in bands { band.is_named(name) }
    }
  }

  claim if succeeds { are_measured(bands, result) }
  claim if succeeds {
    every _, measures in result { measures.tip == measures.length / 2 }
  }

  var ornaments = Map<Text, Measures>()
  for at, band in bands {
    invariant every name: Text {
      ornaments.has(name) == any earlier in 0..at { bands[earlier].is_named(name) }
    }

    :ornament(ornament) = band else continue
    if ornaments.has(ornament.name) { fail FrameError.duplicate_name(ornament.name) }
    ornaments[ornament.name] = Measures { length: ornament.length, tip: ornament.length / 2 }
  }

  ornaments
}

// Whether each ornament among the bands is in the map, with its own length.
spec fn are_measured(bands: [Band], ornaments: Map<Text, Measures>) -> Bool {
  every band in bands {
    if band is :ornament(ornament) {
      ornaments.get(ornament.name) is some(measures) and measures.length == ornament.length
    }
  }
}
