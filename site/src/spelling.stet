// Reads what a child has typed in a number's field.
import unicode

// The whole number that the text spells, or else the limit that's nearest to it. A fraction or a
// word after it is ignored. Text with more digits after that, such as 1o0, spells nothing.
pub fn spelled(text: Str, low: Size, high: Size) -> Int? {
  require low <= high
  claim if result is some(number) { low <= number <= high }

  (whole, _) = text.trim().cut('.')
  (thousands, units) = whole.cut(',')
  plain = if units is some(rest) and rest.size == 3 { "{thousands}{rest}" } else { "{whole}" }
  var number: Int? = none, has_ended = false
  for char in (plain.strip_prefix("-") else (plain.strip_prefix("+") else plain)).chars {
    digit = unicode.digit_value(char) else {
      has_ended = true
      continue
    }

    if has_ended { return none }
    number = min(10 * (number else 0) + digit, high)
  }

  number.map(size => if plain.starts_with("-") { low } else { max(size, low) })
}
