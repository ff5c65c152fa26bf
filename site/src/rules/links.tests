import ./designer { design }
import ./themes { Theme }

test "a link that was sent by the first version still opens its window" {
  window = window_in("lN-6hi4uLi5DLy4uVEVBLy4uLi5LL1NDT05FIFpvw6sncyA8Yj5wYXJ0eTwvYj4gJiAxMDAlwA")
  expect window?.title == "Zoë's <b>party</b> & 100%" and window?.rows == "....C/..TEA/....K/SCONE"
}

test "any title comes back, with any subject's window" (title: Text, theme: Theme, edition: u32) {
  set_time_limit(120s)
  (typed, puzzle) = ("#{title.first_bytes(28)}?", design(theme, edition))
  window = window_in(code_for(typed, puzzle.rows())) else panic("it didn't open")
  expect window.title == typed and window.puzzle == puzzle
  expect window.puzzle.original.laid.keys() == puzzle.original.laid.keys()
}

test "a code that's cut short, or has any one character changed, opens nothing" {
  set_time_limit(120s)

  // A code's last character has unused bits, and how many goes by its length.
  code = code_for(each("Who?", "Zoë?", "Café?"), "CAT/..O/..P")
  expect window_in(code) is not none and code[code.size - 1] is 'A'..='Z' | 'a'..='z' | '0'..='9'
  for at in 0..code.size {
    expect window_in(code[..at]) is none and window_in(code[..at] + code[at + 1..]) is none
    for other in u8(' ')..='~' {
      if other == code[at] { continue }
      expect window_in("{code[..at]}{Char(other)}{code[at + 1..]}") is none
    }
  }
}

test "a well-formed code opens nothing if its window breaks the rules" {
  (title, rows) = each(
    ("", "CAT/..O/..P"),
    ("x".repeat(31), "CAT/..O/..P"),
    ("Try", "OX/W./L."),
    ("Try", "CAT"),
    ("Try", "{"A".repeat(300)}/".repeat(300)),
  )

  expect window_in(code_for(title, rows)) is none
}
