#!/bin/sh
# Prints a program that makes a frame, and then the call that has this name in calls.txt. With no
# name, it makes them all. A new call of the package's needs a line there.
cat <<END
import you/framefit { Aim, Frame, Ornament, Point, Rect }

fn make_calls(number: Int) {
  tail = Ornament { name: "tail", length: number, is_centered: false }
  bubble = Frame.new(
    columns: [:fixed(12), :stretch(10), :ornament(tail), :whole_repeats(number), :fixed(12)],
    rows: [:fixed(12), :repeat(number), :fixed(30)],
  )

  area = Rect { x: number, y: number, width: number, height: number }
  aims = [Aim { ornament: "tail", point: Point { x: number } }]
  Console.print("{area} {aims[0].point}")
$(sed -n "s/^${1:-[a-z_]*}  */  /p" scripts/calls.txt)
}

fn main() -> u8 {
  // The number comes from outside, so that no proof can rest on its value.
  make_calls(Env.args().first()?.to_int() else 20) catch error {
    Log.line("{error}")
    return 1
  }

  0
}
END
