// These tests run the real main on a simulated machine.
import server/scenarios { CommandResult, run_command, start_command }

fn with_tool(scene: fn()) { scenarios.run(main, autostart: false, scene) }

fn prints(lines: Str) -> CommandResult { CommandResult { stdout: "{lines}\n" } }

fn refuses(message: Str) -> CommandResult {
  CommandResult { exit_code: 2, stderr: "repetend: {message}\n" }
}

test "period describes a repeating and a terminating expansion" with scenarios {
  with_tool(() => {
    expect run_command("period -10/56") == prints("""
      fraction: -5/28
      base: 10
      denominator: 2^2 * 7
      expansion: repeating
      lead-in length: 2
      cycle length: 6
      cycle starts at: 3
      """)

    expect run_command("period 1/27 --base 60") == prints("""
      fraction: 1/27
      base: 60
      denominator: 3^3
      expansion: terminating
      digits after the point: 3
      """)
  })
}

test "a bad fraction or base is refused" with scenarios {
  with_tool(() => {
    expect run_command("period 1/0") == refuses("the denominator is 0")
    expect run_command("period x") == refuses("write the fraction in decimal digits, such as 22/7")
    expect run_command("period 1/18446744073709551616")
      == refuses("the denominator has more than 64 bits, even in lowest terms")
    for base in ["1", "0", "-2", "18446744073709551616"] {
      refusal = run_command("period 1/3 --base {base}")
      expect refusal.exit_code == 2 and refusal.stdout == "" and refusal.stderr.contains("--base")
    }
  })
}

test "digits prints a window" with scenarios {
  with_tool(() => {
    expect run_command("digits 1/3") == prints("3".repeat(50))
    expect run_command("digits 22/7 -n 8") == prints("14285714")
    expect run_command("digits -22/7 --from 3 --count 4") == prints("2857")
    expect run_command("digits 1/8 --from 2 -n 5") == prints("25000")
    expect run_command("digits 1/7 -n 0") == prints("")
    expect run_command("digits 1/10 -b 16 -n 4") == prints("1999")
    expect run_command("digits 1/7 -b 60 -f 2 -n 4") == prints("34:17:8:34")
    expect run_command("digits 1/7 -n 6 --from 1{"0".repeat(6000)}") == prints("857142")
  })
}

test "a position is a whole number from 1 up" with scenarios {
  with_tool(() => {
    expect run_command("digits 1/7 --from {each("0", "-1", "1.5", "x")}")
      == refuses("--from: expected a whole number from 1 up (see --help)")
  })
}

test "a reader that goes away ends the tool with 141" with scenarios {
  with_tool(() => {
    process = start_command("digits 1/7 -n 18446744073709551615")
    process.close_output()
    expect process.wait_for_exit(1m) == 141
  })
}

test "expand writes a fraction in full" with scenarios {
  with_tool(() => {
    expect run_command("expand -5/28") == prints("-0.17(857142)")
    expect run_command("expand 1/5 -b 2") == prints("0.(0011)")
  })
}

test "fraction reads an expansion from its operand or its input" with scenarios {
  with_tool(() => {
    expect run_command("fraction -0.17(857142)") == prints("-5/28")
    expect run_command("fraction -b 16 -a.(5)") == prints("-31/3")
    expect run_command("fraction -", input: "3.1(6)\n") == prints("19/6")
    expect run_command("fraction - -b 60", input: "1:30.4(17:8:34)\n") == prints("1261/14")
    expect run_command("fraction 0.333...")
      == refuses("write the expansion with its cycle in parentheses, such as 0.1(6)")
    expect run_command("fraction 0.1(6) -b 6")
      == refuses("the expansion has a digit that isn't one of this base's")
  })
}
