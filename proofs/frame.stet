// Lemmas about frames and layouts.

part of framefit

proof fn names_of_both(columns: [Band], rows: [Band]) {
  spec both = columns + rows
  claim every name: Text {
    (any band in both { band.is_named(name) })
      == ((any band in columns { band.is_named(name) })
        or (any band in rows { band.is_named(name) }))
  }

  claim if has_distinct_names(both) { has_distinct_names(columns) and has_distinct_names(rows) }
  claim if has_distinct_names(both) {
    every name: Text {
      not ((any band in columns { band.is_named(name) })
        and (any band in rows { band.is_named(name) }))
    }
  }

  prove every at, band in columns { both[at] == band }
  prove every at, band in rows { both[columns.size + at] == band }
}
