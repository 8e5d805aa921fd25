// The `digits` command, which prints a window of digits from any position.
import io
import /src/arithmetic/distant
import /src/arithmetic/division { Division }
import /src/arithmetic/powers
import /src/options { Window, amount_of, position_of }
import /src/text/printer
import /src/text/printer_spec

// Whether the output is the digits that ordinary long division gives from the position on.
pub spec fn shows_window(out: [u8], division: Division, window: Window) -> Bool {
  powers.typed(window.from) is some(from)
    and powers.typed(window.count) is some(count)
    and out == printer_spec.window(division.after(from - 1), count) + "\n"
}

pub fn print(division: Division, window: Window) {
  claim if succeeds {
    io.printed() is some(out) and shows_window(out, division, window)
  }

  start = distant.skip(division, position_of(window.from).minus(1))
  printer.print(start, amount_of(window.count))
  io.write_stdout("\n")
}
