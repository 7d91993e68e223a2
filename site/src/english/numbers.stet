// Numbers as a brochure writes them: in words up to twenty, and in digits after that.
import ./phrasebook

const cardinals: List<Text> = [
  "one", "two", "three", "four", "five", "six", "seven", "eight", "nine", "ten", "eleven", "twelve",
  "thirteen", "fourteen", "fifteen", "sixteen", "seventeen", "eighteen", "nineteen", "twenty",
]

const ordinals: List<Text> = [
  "first", "second", "third", "fourth", "fifth", "sixth", "seventh", "eighth", "ninth", "tenth",
  "eleventh", "twelfth", "thirteenth", "fourteenth", "fifteenth", "sixteenth", "seventeenth",
  "eighteenth", "nineteenth", "twentieth",
]

pub fn cardinal(number: Int) -> Text {
  claim result == phrasebook.cardinal(number)

  if 1 <= number <= cardinals.size { cardinals[number - 1] } else { "{number}" }
}

pub fn ordinal(number: Int) -> Text {
  claim result == phrasebook.ordinal(number)

  if 1 <= number <= ordinals.size { ordinals[number - 1] } else { "{number}{suffix(number)}" }
}

fn suffix(number: Int) -> Str {
  if 11 <= number % 100 <= 13 { return "th" }
  match number % 10 {
    1 => "st"
    2 => "nd"
    3 => "rd"
    else => "th"
  }
}

// "An eight-day tour", but "a one-night stay".
pub fn article(number: Int) -> Str {
  if number is 8 | 11 | 18 | 80..=89 { "an" } else { "a" }
}

// Reads a word in lower case. A longer run of digits than three is a year or a price.
pub fn read_cardinal(word: Str) -> Int? {
  if cardinals.find_where(name => name == word) is some(at) { return at + 1 }
  if word.size > 3 { return none }
  word.parse_digits(10)
}

pub fn read_ordinal(word: Str) -> Int? {
  if ordinals.find_where(name => name == word) is some(at) { return at + 1 }
  digits = try ["st", "nd", "rd", "th"].filter_map(ending => word.strip_suffix(ending)).first()
  if digits.size > 3 { return none }
  digits.parse_digits(10)
}

const larger_numbers: List<Text> = [
  "thirty", "forty", "fifty", "sixty", "seventy", "eighty", "ninety", "dozen", "hundred",
  "thousand", "million", "thirtieth", "fortieth", "fiftieth", "sixtieth", "seventieth", "eightieth",
  "ninetieth", "hundredth", "thousandth",
]

// Whether a word in lower case is a number or a rank, even one that's too large to be read.
pub fn is_number_or_rank(word: Str) -> Bool {
  digits = word.bytes.find_where(byte => not byte.is_digit()) else word.size
  if digits > 0 { return word[digits..] is "" | "st" | "nd" | "rd" | "th" }
  cardinals.has(word)
    or ordinals.has(word)
    or larger_numbers.has(word)
    or word is "zero" | "penultimate"
}

expect [2, 12, 21, 22, 23, 111].map(ordinal)
  == ["second", "twelfth", "21st", "22nd", "23rd", "111th"]

expect read_cardinal("1643") is none and read_ordinal("north") is none

test "a number reads back as it was written" {
  number = each(1..200)
  expect read_cardinal(cardinal(number)) == number
  expect read_ordinal(ordinal(number)) == number
}
