// These tests run the real main on a simulated machine.
import server/scenarios { CommandResult, run_command, start_command }
import ./plain

fn with_tool(scene: fn()) { scenarios.run(main, autostart: false, scene) }

fn prints(lines: Str) -> CommandResult { CommandResult { stdout: "{lines}\n" } }

fn refuses(message: Str) -> CommandResult {
  CommandResult { exit_code: 2, stderr: "repetend: {message}\n" }
}

test "period describes a repeating and a terminating expansion" with scenarios {
  with_tool(() => {
    expect run_command("period -10/56") == prints("""
      fraction: -5/28
      base: 10
      denominator: 2^2 * 7
      expansion: repeating
      lead-in length: 2
      cycle length: 6
      cycle starts at: 3
      """)

    expect run_command("period 1/27 --base 60") == prints("""
      fraction: 1/27
      base: 60
      denominator: 3^3
      expansion: terminating
      digits after the point: 3
      """)
  })
}

test "period takes a sign on the denominator, and shows each prime's power" with scenarios {
  with_tool(() => {
    expect run_command("period 21/-1176") == prints("""
      fraction: -1/56
      base: 10
      denominator: 2^3 * 7
      expansion: repeating
      lead-in length: 3
      cycle length: 6
      cycle starts at: 4
      """)

    expect run_command("period 7/2160 --base 60") == prints("""
      fraction: 7/2160
      base: 60
      denominator: 2^4 * 3^3 * 5
      expansion: terminating
      digits after the point: 3
      """)
  })
}

test "the denominator's limit applies after reducing" with scenarios {
  with_tool(() => {
    expect run_command("period 2/36893487958440542378") == prints("""
      fraction: 1/18446743979220271189
      base: 10
      denominator: 4294967279 * 4294967291
      expansion: repeating
      lead-in length: 0
      cycle length: 9223371985315168310
      cycle starts at: 1
      """)
  })
}

test "a bad fraction or base is refused" with scenarios {
  with_tool(() => {
    expect run_command("period 1/0") == refuses("the denominator is 0")
    expect run_command("period x") == refuses("write the fraction in decimal digits, such as 22/7")
    expect run_command("period 1/18446744073709551616")
      == refuses("the denominator has more than 64 bits, even in lowest terms")
    for base in ["1", "0", "-2", "18446744073709551616"] {
      refusal = run_command("period 1/3 --base {base}")
      expect refusal.exit_code == 2 and refusal.stdout == "" and refusal.stderr.contains("--base")
    }
  })
}

test "digits prints a window" with scenarios {
  with_tool(() => {
    expect run_command("digits 1/3") == prints("3".repeat(50))
    expect run_command("digits 22/7 -n 8") == prints("14285714")
    expect run_command("digits -22/7 --from 3 --count 4") == prints("2857")
    expect run_command("digits 1/8 --from 2 -n 5") == prints("25000")
    expect run_command("digits -11/8") == prints("375{"0".repeat(47)}")
    expect run_command("digits 1/7 -n 0") == prints("")
    expect run_command("digits 1/10 -b 16 -n 4") == prints("1999")
    expect run_command("digits 1/7 -b 60 -f 2 -n 4") == prints("34:17:8:34")
    expect run_command("digits 1/7 -n 6 --from 1{"0".repeat(6000)}") == prints("857142")
  })
}

test "a position is a whole number from 1 up" with scenarios {
  with_tool(() => {
    forms = "written like 500, 10^100, 10^9+7 or 2^64-1 (see --help)"
    for position in [
      "0", "-1", "1.5", "x", "10^2-100", "2^3-9", "0^99999999999999999999", "2^3^2", "-2^2", "2^+3",
      "2^", "'2 ^3'", "'(2^3)'", "2^3+1-1", "100+1", "1e12",
    ] {
      for command in ["digits 1/7", "find 1/7 857"] {
        expect run_command("{command} --from {position}")
          == refuses("--from: expected a whole number from 1 up, {forms}")
      }
    }
  })
}

test "a position may be a power" with scenarios {
  with_tool(() => {
    expect run_command("digits 1/7 --from 10^100 --count 6") == prints("857142")
    expect run_command("digits 5/28 -f 2027^2027 -n 2^3+2") == prints("7142857142")
    expect run_command("digits 5/28 -f 2^3-6 -n 0^0+3") == prints("7857")
    expect run_command("digits 1/999999999989 --base 16 -f 10^012+10 -n 12")
      == prints("d67619701f8b")
    expect run_command("find 1/7 857 -f 10^20 -n 2^1 --within 2^64-1")
      == prints("100000000000000000000\n100000000000000000006")
    expect run_command("find 1/7 857 --from 10^40-7 --count 3")
      == prints("{"9".repeat(39)}4\n1{"0".repeat(40)}\n1{"0".repeat(39)}6")
    expect run_command("find 5/28 17 -f 1^99999999999999999999 -n 2")
      == prints("1\nnone from position 2 on")
  })
}

test "a position that wouldn't fit in memory is reached by digits, but not by find" with scenarios {
  with_tool(() => {
    position = each("10^1000000000000", "10^18446744073709551616", "2^34000001+2")
    expect run_command("digits 1/7 -n 6 -f {position}") == prints("857142")
    expect run_command("find 1/7 857 -f {position}") == refuses(
      "--from: find prints positions in full, so expected one below 2^34000000, such as 10^1000000"
    )
  })
}

test "a fraction, a run and a base can't be powers" with scenarios {
  with_tool(() => {
    for command in ["digits 1/2^3", "digits 2^3/7", "find 1/7 2^3", "digits 1/7 --base 2^3"] {
      refusal = run_command(command)
      expect refusal.exit_code == 2 and refusal.stdout == ""
    }
  })
}

test "the help shows the forms of a number" with scenarios {
  with_tool(() => {
    for (command, option) in [
      ("digits", "--from"),
      ("digits", "--count"),
      ("find", "--from"),
      ("find", "--count"),
      ("find", "--within"),
    ] {
      help = run_command("{command} --help").stdout
      expect help.lines()
        .any(line => line.contains(option) and line.contains("A^B, A^B+C or A^B-C"))
    }
  })
}

test "a count or a number of places may be a power" with scenarios {
  with_tool(() => {
    expect run_command("digits 1/7 -n 2^3+2") == prints("1428571428")
    expect run_command("digits 1/7 -n 10^2-100") == prints("")
    expect run_command("digits 1/10 -b 2 -n 10^1") == prints("0001100110")
    expect run_command("find 1/7 857 -n 2^1 --within 2^64-1") == prints("4\n10")
    expect run_command("find 1/7 857 -n 2^64-1 --within 3^2")
      == prints("4\nnot searched from position 10 on")
  })
}

test "a count or a number of places is refused with a form that would be taken" with scenarios {
  with_tool(() => {
    forms = "to 2^64-1, written like 500, 10^9, 10^9+7 or 2^32-1 (see --help)"
    for number in ["2^64", "2^3-9", "9^99999999999999999999", "-2^2", "2^", "100+1", "1e12"] {
      expect run_command("digits 1/7 -n {number}")
        == refuses("--count: expected a whole number from 0 {forms}")
    }

    for option in ["--count", "--within"] {
      for number in ["2^64", "2^64+1", "10^2-100", "0^1", "2^3^2", "'2 ^3'", "100+1"] {
        expect run_command("find 1/7 857 {option} {number}")
          == refuses("{option}: expected a whole number from 1 {forms}")
      }
    }
  })
}

test "a reader that goes away ends the tool with 141" with scenarios {
  with_tool(() => {
    process = start_command("digits 1/7 -n 18446744073709551615")
    process.close_output()
    expect process.wait_for_exit(1m) == 141
  })
}

test "expand writes a fraction in full" with scenarios {
  with_tool(() => {
    expect run_command("expand -5/28") == prints("-0.17(857142)")
    expect run_command("expand 1/5 -b 2") == prints("0.(0011)")
    expect run_command("expand -1261/14 -b 60") == prints("-1:30.4(17:8:34)")
    expect run_command("expand 24/-2") == prints("-12")
  })
}

test "fraction reads an expansion from its operand or its input" with scenarios {
  with_tool(() => {
    expect run_command("fraction -0.17(857142)") == prints("-5/28")
    expect run_command("fraction -b 16 -a.(5)") == prints("-31/3")
    expect run_command("fraction --base 16 -- -.7(F)") == prints("-1/2")
    expect run_command("fraction -", input: "3.1(6)\n") == prints("19/6")
    expect run_command("fraction - -b 60", input: "1:30.4(17:8:34)\n") == prints("1261/14")
    expect run_command("fraction 0.333...")
      == refuses("write the expansion with its cycle in parentheses, such as 0.1(6)")
    expect run_command("fraction 0.1(6) -b 6")
      == refuses("the expansion has a digit that isn't one of this base's")
  })
}

test "fraction says when space is what's wrong" with scenarios {
  with_tool(() => {
    has_space = refuses("the expansion has space or a line break inside it")
    expect run_command("fraction -", input: "0.(142\n857)\n") == has_space
    expect run_command("fraction '0.125 25'") == has_space
    expect run_command("fraction -", input: "0.(142857)\n0.(142857)\n") == has_space
    expect run_command("fraction -", input: "0.(8:34:17)\n")
      == refuses("the expansion has a digit that isn't one of this base's")
    expect run_command("fraction -", input: "0.(142\n")
      == refuses("write the expansion with its cycle in parentheses, such as 0.1(6)")
    expect run_command("fraction - --base 60", input: "\n  0.(08:34:17) \r\n\n") == prints("1/7")
  })
}

test "fraction doesn't wait for the end of input that's past saving" with scenarios {
  with_tool(() => {
    process = start_command("fraction -")
    process.type_text(each("y\ny\n", "0.(142\n857", "0.(8:34:17", "0.(3)\n0.(3"))
    expect process.wait_for_exit(1m) == 2
  })
}

// Runs `fraction -` at a terminal, where these pieces are typed before the input is ended.
fn paste(pieces: [Text]) -> CommandResult {
  process = start_command("fraction -", has_terminal: true)
  for piece in pieces { process.type_text(piece) }
  process.close_input()
  exit_code = process.wait_for_exit(1m) else panic("its input has ended")
  CommandResult { exit_code, stdout: process.stdout(), stderr: process.stderr() }
}

const may_be_cut =
  "the terminal may have cut a line of 4,095 bytes or more, so use a file, a pipe or an operand"

test "a long expansion is refused at a terminal, and taken from a pipe or an operand"
    with scenarios {
  with_tool(() => {
    threes = "3".repeat(5000)
    exact = prints("{threes}/1{"0".repeat(5000)}")
    expect run_command("fraction -", input: "0.{threes}\n") == exact
    expect run_command("fraction 0.{threes}", has_terminal: true) == exact
    expect paste(["0.{threes}\n"]) == refuses(may_be_cut)
    expect paste([run_command("expand 1/10007").stdout]) == refuses(may_be_cut)

    // Only the output goes to the terminal here.
    piped = start_command("fraction -", piped_input: "0.{threes}\n".bytes, has_terminal: true)
    expect piped.wait_for_exit(1m) == 0 and piped.stdout() == exact.stdout
  })
}

// The expansion comes between two blank lines, and any of the three may be near the limit.
test "a terminal's input is read as a pipe's is, unless a line has 4,095 bytes" (
  sizes: [u8; 3],
  piece_size: u16,
  has_last_line_end: Bool,
) with scenarios {
  lines = List.filled_by(3, at => {
    ["", "0.1(6)", ""][at].pad_start([0, 2000, 4093, 4094, 4095, 4096][sizes[at] % 6])
  })

  text = lines.join("\n") + if has_last_line_end { "\n" } else { "" }
  pieces = text.bytes.chunks(100 + Int(piece_size)).map(piece => piece.utf8_lossy())
  with_tool(() => {
    expect run_command("fraction -", input: text) == prints("1/6")
    expect paste(pieces)
      == if lines.any(line => line.size >= 4095) { refuses(may_be_cut) } else { prints("1/6") }
  })
}

test "find prints matches, and then says whether there could be more" with scenarios {
  with_tool(() => {
    expect run_command("find 22/7 7142857142 -n 2") == prints("6\n12")
    expect run_command("find -5/28 17 --count 3 --within 18446744073709551615")
      == prints("1\nnone from position 2 on")
    expect run_command("find 1/8 00 -n 3 --within 5")
      == prints("4\n5\nnot searched from position 6 on")
    expect run_command("find 1/7 4:17 --base 60") == prints("none from position 1 on")
    expect run_command("find 1/7 034:17 --base 60") == prints("2")

    far = "1{"0".repeat(29)}"
    expect run_command("find 1/11 5D17 -b 16 --from {far}0 -n 2") == prints("{far}4\n{far}9")
  })
}

test "find reaches a date that's far into a cycle" with scenarios {
  with_tool(() => {
    expect run_command("find 1/1000000007 20270107 -f 151920000") == prints("151927536")
  })
}

test "find leaps to a long run, and from one turn of the cycle to the next" with scenarios {
  with_tool(() => {
    expect run_command("find 1/1000000007 202701079581 -n 2") == prints("151927536\n1151927542")
    expect run_command("find 1/1000000007 202701079581 --within 151927535")
      == prints("not searched from position 151927536 on")

    // The second turn starts near the last position that can be tried.
    expect run_command(
      "find 1/18446744073709551557 {"0".repeat(63)}1 -b 2 -n 3 --within {u64.max_value()}"
    ) == prints("1\n18446744073709551557\nnot searched from position 18446744073709551616 on")
  })
}

test "find goes straight to the second turn of a long cycle that has a lead-in" with scenarios {
  with_tool(() => {
    // The denominator is twice a prime, and the run is the cycle's first 64 digits.
    expect run_command(
      "find 1/18446744073709551566 {"0".repeat(62)}10 -b 2 -n 2 --within {u64.max_value()}"
    ) == prints("2\n4611686018427387893")
  })
}

test "find doesn't go through a huge cycle for a long run that can't be in it" with scenarios {
  with_tool(() => {
    all = "-n 2 --within {u64.max_value()}"

    // This run is the lead-in and what follows it.
    expect run_command("find 1/18446744073709551566 {"0".repeat(63)}1 -b 2 {all}")
      == prints("1\nnone from position 2 on")

    // This one needs the remainder 2. In base 4 every remainder is a square, and 2 isn't one.
    expect run_command("find 1/18446744073709551557 {"0".repeat(31)}2 -b 4 {all}")
      == prints("none from position 1 on")
  })
}

test "find says none only after a whole turn, or for a run that no remainder gives" with scenarios {
  with_tool(() => {
    // 5/28 is 0.17(857142), and 3/28 starts with 10.
    expect run_command("find 5/28 10 --within 7") == prints("not searched from position 8 on")
    expect run_command("find 5/28 10 --within 8") == prints("none from position 1 on")
    expect run_command("find 5/28 10 -f 9 --within 5") == prints("not searched from position 14 on")
    expect run_command("find 5/28 10 -f 9 --within 6") == prints("none from position 9 on")
    expect run_command("find 5/28 {each("11", "00")} --within 1")
      == prints("none from position 1 on")
    expect run_command("find 1/8 9 --within 3") == prints("not searched from position 4 on")
    expect run_command("find 1/8 9 --within 4") == prints("none from position 1 on")
    expect run_command("find 3 3") == prints("none from position 1 on")
  })
}

test "find refuses a bad run, count or number of places" with scenarios {
  with_tool(() => {
    for run in ["''", "-1", "+1", "1.4", "'(1)'", "'1 4'", "' 1'", "18", "1:4", "é"] {
      expect run_command("find 1/7 {run} -b 8")
        == refuses("write the run as one or more digits of the base, such as 0142")
    }

    for run in [
      "''", "-8", "+8", "8:", ":8", "8::34", "'8: 34'", "60", "a", "18446744073709551616",
    ] {
      expect run_command("find 1/7 {run} -b 60")
        == refuses("above base 36, write the run as numbers below the base, such as 34:17")
    }

    for option in ["--count", "--within"] {
      for number in ["0", "-1", "1.5", "x", "18446744073709551616"] {
        refusal = run_command("find 1/7 1 {option} {number}")
        expect refusal.exit_code == 2 and refusal.stdout == "" and refusal.stderr.contains(option)
      }
    }
  })
}

test "a reader that goes away ends a search with 141" with scenarios {
  with_tool(() => {
    process = start_command("find 1/7 1 -n 18446744073709551615")
    process.close_output()
    expect process.wait_for_exit(1m) == 141
  })
}

type Small = u64 where 1 <= it <= 120

// The run is taken from a fraction with a nearby denominator, so that it's often there, but not
// always.
test "find prints what the plain search does" (
  numerator: Small,
  denominator: Small,
  base_less_one: Small,
  other: (u8, Bool, u8),
  from: Small,
  count: Small,
  places: Small,
) with scenarios {
  base = if base_less_one > 60 { base_less_one % 11 + 2 } else { base_less_one + 1 }
  source = plain.division(other.0, denominator + u64(Int(other.1)), base)
  sought = plain.next_digits(source, 1 + Int(other.2) % 4)
  common = numerator.gcd(denominator)
  reduced = plain.division(numerator / common, denominator / common, base)
  options = "-b {base} -f {from % 8 + 1} -n {count} --within {places}"
  with_tool(() => {
    expect run_command("find {numerator}/{denominator} {plain.spell(sought, base)} {options}")
      == prints(plain.search(reduced, sought, Int(from % 8 + 1), Int(count), Int(places)))
  })
}
