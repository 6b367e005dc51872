fn number_of(text: Str, format: Format = Format {}) -> Number? {
  var progress = Progress.new()
  for char in text.chars { progress = try progress.after(char, format) }
  if progress.is_complete { progress.number } else { none }
}

// The first three are published examples of EAN-8, UPC-A and EAN-13.
test check_digit {
  7351353      => 7
  3600029145   => 2
  400638133393 => 1
  1234567      => 0
  0            => 0
}

test number_of {
  "SKI-12345670\n"   => 12345670
  "SKI-12345670\t"   => 12345670
  "SKI-12345670\t\n" => none
  "ski-12345670\n"   => 12345670
  "SKI-00000000\n"   => 0
  "SKI-12345671\n"   => none
  "SKI-12345670"     => none
  "SKI-0000017\n"    => none
  "SKI-000000017\n"  => none
  "SKY-12345670\n"   => none
  "SKI-1234567O\n"   => none
  "SKI-12345670\n\n" => none
  "\n"               => none
}

test "the shortest and the longest formats" {
  expect number_of("17\n", Format { prefix: "", digits: 2 }) == 17
  longest = Format { prefix: "RENTAL-9", digits: max_digits }
  expect number_of("RENTAL-9999999999999999995\n", longest) == 999_999_999_999_999_995
}

test "a label reads back, and doesn't with any one digit wrong" (format: Format, seed: u64) {
  body = Int(seed % u64(10.pow(format.digits - 1)))
  number = body * 10 + check_digit(body)
  label = format.label(number)
  expect number_of("{label}\n", format) == number
  for at in format.prefix.size..label.size {
    for digit in 0..10 {
      changed = "{label[..at]}{digit}{label[at + 1..]}"
      if changed != label { expect number_of("{changed}\n", format) is none }
    }
  }
}

test "a prefix is short, and is printable ASCII" {
  expect Prefix.of("SNOWBOARD") is none and Prefix.of("SKI\n") is none and Prefix.of("É") is none
  expect Prefix.of("SNOW 24/") is not none
}
