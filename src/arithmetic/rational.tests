fn reduced(text: Str) -> Text { "{parse(text)}" }

test reduced {
  "22/7"   => "22/7"
  "6/8"    => "3/4"
  "-6/8"   => "-3/4"
  "6/-8"   => "-3/4"
  "-6/-8"  => "3/4"
  "+1 / 3" => "1/3"
  "-0/5"   => "0/1"
  "12"     => "12/1"
}

test "what isn't a fraction is refused" {
  expect parse(each("", "/", "1/", "/2", "1/2/3", "0.5", "1 1/2", "a/b", "--1/2")) fails :malformed
  expect parse(each("1/0", "0/0", "1/-0")) fails :zero_denominator
}

test "the limit is on the reduced denominator alone" {
  expect parse("1/18446744073709551615").division(10).denominator == u64.max_value()
  expect parse("1/18446744073709551616").division(10) fails :denominator_too_large
  expect parse("2/18446744073709551616").division(10).denominator == u64(1) << 63
  expect parse("1{"0".repeat(100)}/7").division(10).remainder == 4
}
