// The shape of a tag: a prefix, a fixed count of digits whose last is a check digit, and Enter or
// Tab.

pub module

// These two limits let the longest tag fit the filter's buffer, and its number fit an Int.
pub const max_prefix_size = 8
pub const max_digits = 18

pub type Prefix = Text where it.size <= max_prefix_size and it.bytes.all(byte => ' ' <= byte <= '~')

pub type DigitCount = Int where 2 <= it <= max_digits
pub type Number = Int where it >= 0

// The digits include the check digit. The prefix matches in either case, since some scanners
// reverse Shift when Caps Lock is on.
pub data Format { prefix: Prefix = "SKI-", digits: DigitCount = 8 }

// Returns a tag as it's printed on its label.
pub fn Format.label(self, number: Number) -> Text { "{@prefix}{number.zero_pad(@digits)}" }

// Returns the digit that goes after `body` to make a tag's number. It's GS1's, as on an EAN code.
pub fn check_digit(body: Number) -> Int {
  claim 0 <= result <= 9 and (weighted_sum(body, 3) + result) % 10 == 0

  var rest = body, weight = 3, sum = 0
  while rest > 0 {
    invariant rest >= 0 and 0 <= sum <= 9 and (weight == 1 or weight == 3)
    invariant (sum + weighted_sum(rest, weight)) % 10 == weighted_sum(body, 3) % 10

    sum = (sum + rest % 10 * weight) % 10
    rest /= 10
    weight = 4 - weight
  }

  (10 - sum) % 10
}

// How much of a tag has been read.
internal type Progress {
  prefix_size: Size,
  digit_count: Size,
  pub readonly number: Number,
  pub readonly is_complete: Bool,
}
  claim @number < 10.power(@digit_count)

internal fn Progress.new() -> Progress {
  Progress { prefix_size: 0, digit_count: 0, number: 0, is_complete: false }
}

internal fn Progress.is_in_prefix(self, format: Format) -> Bool {
  @prefix_size < format.prefix.size
}

// Reads one more character, and returns none if no tag goes on that way.
internal fn Progress.after(self, char: Char, format: Format) -> Progress? {
  claim every text: [Char] {
    if @has_read(text, format) and result is some(next) { next.has_read(text + [char], format) }
  }

  claim every text: [Char] {
    if @has_read(text, format) {
      (result is not none) == format.is_start_of_tag(text + [char])
    }
  }

  if @is_in_prefix(format) {
    if char.lower_ascii() != Char(format.prefix[@prefix_size]).lower_ascii() { return none }
    Progress { ..self, prefix_size: @prefix_size + 1 }
  } else if @digit_count < format.digits {
    digit = try char.to_digit(10)
    if @digit_count == format.digits - 1 and digit != check_digit(@number) { return none }
    Progress { ..self, digit_count: @digit_count + 1, number: @number * 10 + digit }
  } else if char is '\n' | '\t' and not @is_complete {
    Progress { ..self, is_complete: true }
  } else {
    none
  }
}

// The claims are written in terms of these definitions, which are never compiled.

// Whether the text is the tag with this number, and then Enter or Tab.
pub spec fn Format.is_tag(self, text: [Char], number: Int) -> Bool {
  text.size == @prefix.size + @digits + 1
    and @can_start_with(text)
    and number == decimal_value(text[@prefix.size..text.size - 1])
    and weighted_sum(number, 1) % 10 == 0
}

// Whether the text is a tag so far. Any digits may be, until the check digit has to fit them.
pub spec fn Format.is_start_of_tag(self, text: [Char]) -> Bool {
  end = @prefix.size + @digits
  @can_start_with(text)
    and if text.size >= end {
      weighted_sum(decimal_value(text[@prefix.size..end]), 1) % 10 == 0
    }
}

// Whether each character is of the kind that a tag has in its place.
pub spec fn Format.can_start_with(self, text: [Char]) -> Bool {
  text.size <= @prefix.size + @digits + 1 and every i, char in text {
    if i < @prefix.size {
      char.lower_ascii() == Char(@prefix[i]).lower_ascii()
    } else if i < @prefix.size + @digits {
      char is '0'..='9'
    } else {
      char is '\n' | '\t'
    }
  }
}

internal spec fn Progress.has_read(self, text: [Char], format: Format) -> Bool {
  end = format.prefix.size + format.digits
  format.can_start_with(text)
    and @prefix_size == min(format.prefix.size, text.size)
    and @digit_count == min(end, text.size) - @prefix_size
    and @number == decimal_value(text[@prefix_size..@prefix_size + @digit_count])
    and @is_complete == (text.size > end)
    and if text.size >= end { weighted_sum(@number, 1) % 10 == 0 }
}

spec fn decimal_value(digits: [Char]) -> Int {
  last = digits.last() else return 0
  decimal_value(digits[..digits.size - 1]) * 10 + Int(last) - Int('0')
}

// The sum of a number's digits, weighted by 1 and 3 in turn. The last digit gets `weight`.
spec fn weighted_sum(number: Int, weight: Int) -> Int {
  claim result >= 0

  if number <= 0 { return 0 }
  if weight == 1 {
    number % 10 + weighted_sum(number / 10, 3)
  } else {
    number % 10 * 3 + weighted_sum(number / 10, 1)
  }
}
