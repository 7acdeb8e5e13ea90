// Each word is a need, and each of its letters is a test.
fn chosen(needs: Str) -> Text {
  lists = needs.words().map(word => word.char_list().map(letter => "{letter}"))
  choose(lists).keys().sorted().join("")
}

expect chosen("") == ""

test "one test that meets several needs beats a test for each" { expect chosen("ax bx cx") == "x" }

test "a test that can't be avoided is used before any choice is made" {
  expect chosen("xa xb a b") == "ab"
}

test "a need that's already met doesn't count in a test's favor" {
  expect chosen("a ax ax ax xy zy") == "ay"
}

test "an early pick is dropped if later ones do its work" { expect chosen("ab ac bde cfg") == "bc" }

test "a tie goes to the test that's listed first, however often another is listed" {
  expect chosen("ba") == "b" and chosen("baa") == "b"
}
