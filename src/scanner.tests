test "it keeps what came before the next character, and the gap between them" {
  var scanner = Scanner("“né. 50!")
  expect (scanner.before, scanner.gap, scanner.next, scanner.after_next()) == (' ', "“", 'n', 'é')
  expect scanner.read_while(is_letter) == "né"
  expect (scanner.before, scanner.gap, scanner.next) == ('é', ". ", '5')

  scanner.skip_char()
  expect (scanner.before, scanner.gap, scanner.next, scanner.after_next()) == ('5', "", '0', '!')
  scanner.skip_char()
  expect scanner.gap == "!" and scanner.next is none
}
