// Paragraph designations, in the style of United States bills: (a) to (z), then (aa), (bb) to (zz),
// then (aaa), and so on.

// A paragraph's place in its section. The first paragraph, (a), is at 0.
pub type Position = Size

const alphabet_size = 26

// Returns the letters of a position's designation, without parentheses.
pub fn letters_of(position: Position) -> Text {
  claim result.size == position / 26 + 1
  claim every letter in result.bytes { Int(letter) == Int('a') + position % 26 }

  letter = 'a' + u8(position % alphabet_size)
  var letters = ""
  for _ in 0..position / alphabet_size + 1 { letters.push(letter) }
  letters
}

// Returns the position that the letters designate, or none if they aren't a designation.
pub fn position_of(letters: Str) -> Position? {
  first = try letters.get(0)
  if first is not 'a'..='z' or letters.bytes.any(letter => letter != first) { return none }
  (letters.size - 1) * alphabet_size + Int(first - 'a')
}

// Says whether the text has a designation, in its parentheses, anywhere in it.
pub fn appears_in(text: Str) -> Bool {
  (_, some(rest)) = text.cut('(') else return false
  rest.split('(')
    .any(part => part.cut(')') is (letters, some(_)) and position_of(letters) is not none)
}

// Returns a position's designation as it's printed, such as "(c)".
pub fn label(position: Position) -> Text {
  claim result.bytes == spelled(position)

  "({letters_of(position)})"
}

// The designation that a reader expects at a position.
pub spec fn spelled(position: Int) -> [u8] {
  claim not result.has('\n')

  "(".bytes + repeated_byte('a' + u8(position.floor_mod(26)), position / 26 + 1) + ")".bytes
}

pub proof fn position_converts_back(position: Position) {
  claim position_of(letters_of(position)) == position
}

// No position has a second spelling.
pub proof fn designation_converts_back(letters: Str) {
  claim if position_of(letters) is some(position) { letters_of(position) == letters }
}

expect [0, 1, 25, 26, 27, 51, 52].map(position => label(position)).join(" ")
  == "(a) (b) (z) (aa) (bb) (zz) (aaa)"

expect position_of("aa") == 26

test "other text isn't a designation" {
  expect position_of(each("", "A", "ab", "aab", "1", "é", "(a)")) is none
}
