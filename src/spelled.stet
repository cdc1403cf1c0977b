// Numbers that are spelled out in English.

const small_numbers = [
  "zero", "one", "two", "three", "four", "five", "six", "seven", "eight", "nine", "ten", "eleven",
  "twelve", "thirteen", "fourteen", "fifteen", "sixteen", "seventeen", "eighteen", "nineteen",
]

const tens = ["twenty", "thirty", "forty", "fifty", "sixty", "seventy", "eighty", "ninety"]

// Reads "zero" to "ninetynine".
pub fn number(word: Str) -> Int? {
  if small_numbers.find(word) is some(number) { return number }
  for index, ten in tens {
    rest = word.strip_prefix(ten) else continue
    units = if rest.is_empty() { 0 } else { (try small_numbers[1..10].find(rest)) + 1 }
    return 20 + 10 * index + units
  }

  none
}
