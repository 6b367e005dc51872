// The shape of a tag: a prefix, a fixed count of digits whose last is a check digit, and Enter.

pub module

// These two limits let the longest tag fit the filter's buffer, and its number fit an Int.
pub const max_prefix_size = 8
pub const max_digits = 18

pub type Prefix = Text where it.size <= max_prefix_size and it.bytes.all(byte => ' ' <= byte <= '~')

pub type DigitCount = Int where 2 <= it <= max_digits
pub type Number = Int where it >= 0

// The digits include the check digit. The prefix matches in either case, since some scanners
// reverse Shift when Caps Lock is on.
pub data Format { prefix: Prefix = "SKI-", digits: DigitCount = 8 }

// Returns a tag as it's printed on its label.
pub fn Format.label(self, number: Number) -> Text { "{@prefix}{number.zero_pad(@digits)}" }

// Returns the digit that goes after `body` to make a tag's number. It's GS1's, as on an EAN code.
pub fn check_digit(body: Number) -> Int {
  var rest = body, weight = 3, sum = 0
  while rest > 0 {
    sum = (sum + rest % 10 * weight) % 10
    rest /= 10
    weight = 4 - weight
  }

  (10 - sum) % 10
}

// How much of a tag has been read. `size` counts characters, and `number` is the digits so far.
internal data Progress { size: Size = 0, number: Number = 0 }

// Reads one more character, and returns none if no tag goes on that way.
internal fn Progress.after(self, char: Char, format: Format) -> Progress? {
  size = @size + 1
  if @size < format.prefix.size {
    if char.lower_ascii() != Char(format.prefix[@size]).lower_ascii() { return none }
    Progress { size, number: 0 }
  } else if @size < format.prefix.size + format.digits {
    Progress { size, number: @number * 10 + try char.to_digit(10) }
  } else if @size == format.prefix.size + format.digits and char == '\n' {
    if @number % 10 != check_digit(@number / 10) { return none }
    Progress { size, number: @number }
  } else {
    none
  }
}

internal fn Progress.is_complete(self, format: Format) -> Bool {
  @size > format.prefix.size + format.digits
}
