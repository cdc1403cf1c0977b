fn Scanner.view(self) -> (Char, Text, Text) { (@before, @gap(), as_text(@rest)) }

test "it keeps what came before the next character, and the gap between them" {
  chars = "“né. 50!".char_list()
  var scanner = Scanner(chars)
  expect scanner.view() == (' ', "“", "né. 50!")
  expect scanner.read_text(2) == "né" and scanner.view() == ('é', ". ", "50!")

  scanner.skip(1)
  expect scanner.view() == ('5', "", "0!")
  scanner.skip(1)
  expect scanner.view() == ('0', "!", "")
}
