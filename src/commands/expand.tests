import system { FakeStdout, Stdout }
import /src/capture { expanded }

test expanded {
  "0", 10                           => "0"
  "-12", 10                         => "-12"
  "1/8", 10                         => "0.125"
  "-1/6", 10                        => "-0.1(6)"
  "22/7", 10                        => "3.(142857)"
  "1/81", 10                        => "0.(012345679)"
  "1/1100", 10                      => "0.00(09)"
  "1/10", 2                         => "0.0(0011)"
  "511/3", 16                       => "aa.(5)"
  "1261/14", 60                     => "1:30.4(17:8:34)"
  "1/2", 18_446_744_073_709_551_615 => "0.(9223372036854775807)"
}

test "nothing is written for a denominator that's too large" with Stdout = FakeStdout.new() {
  expect print(rational.parse("1/18446744073709551616"), 10) fails :denominator_too_large
  expect Stdout.out.is_empty()
}
