// Code that users could write before there were tips and aims, and that has to go on building. It
// names every case and field, so adding one to these types would break it.

import framefit { Band, FitError, Frame, FrameError, Layout, Ornament, Rect }

fn is_about_size(error: FrameError) -> Bool {
  match error {
    :bad_length(_, _) | :negative_padding | :artwork_out_of_range => true
    :nothing_flexible(_) | :cannot_center(_) | :center_taken(_) | :duplicate_name(_) => false
  }
}

fn doubled(band: Band) -> Band {
  match band {
    :fixed(length) => :fixed(2 * length)
    :stretch(length) => :stretch(2 * length)
    :repeat(length) => :repeat(2 * length)
    :whole_repeats(length) => :whole_repeats(2 * length)
    :ornament(Ornament { name, length, is_centered, presence }) =>
      :ornament(Ornament { name, length: 2 * length, is_centered, presence })
  }
}

fn square(bands: [Band]) -> Frame fails FrameError { Frame.new(bands, bands) }

fn around_fitted(frame: Frame, target: Rect) -> Layout fails FitError {
  frame.surround(frame.fit(target).bounds)
}

test "a program that names every case, field and failure still builds" {
  frame = square([doubled(:fixed(1)), :stretch(1)])
  expect around_fitted(frame, Rect { width: 5, height: 5 }).bounds.width == 7
  expect is_about_size(:negative_padding)
  expect FitError.all.map(error => error.name) == ["negative_size", "out_of_range"]
}
