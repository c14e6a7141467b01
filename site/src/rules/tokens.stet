// Cuts a line into words, numbers and symbols, which is how labels and times are compared.

pub type Shape = word | number | symbol

// `text` is in lower case, however it was written, and `gap` counts the spaces before it. A tab is
// a symbol.
pub data Token {
  shape: Shape,
  text: Text,
  start: Int,
  end: Int,
  gap: Int,
  has_lower_case: Bool,
  is_capitalized: Bool,
}

fn shape_of(char: Char) -> Shape {
  match char {
    '0'..='9' => :number
    'a'..='z' | 'A'..='Z' | '\u{c0}'..='\u{1fff}' | '\u{3040}'..='\u{d7a3}' => :word
    else => :symbol
  }
}

pub fn tokenize(line: Str) -> List<Token> {
  claim if line == "" { result.is_empty() }

  var tokens = List<Token>(), at = 0, gap = 0
  for char in line.chars {
    text = "{char}".lower_ascii()
    start = at
    at += text.size
    if char == ' ' {
      gap += 1
      continue
    }

    shape = shape_of(char)
    has_lower_case = char is 'a'..='z'
    if gap == 0 and shape != :symbol and tokens.last()?.shape == shape {
      edit last = tokens[tokens.size - 1]
      last.text += text
      last.end = at
      if has_lower_case { last.has_lower_case = true }
    } else {
      is_capitalized = char is 'A'..='Z'
      tokens.push(Token { shape, text, start, end: at, gap, has_lower_case, is_capitalized })
    }

    gap = 0
  }

  tokens
}

pub spec fn says_something(line: [Token]) -> Bool {
  any token in line { token.shape != :symbol }
}

pub fn Token.is_dash(self) -> Bool { @text is "-" | "–" | "—" }

pub fn Token.makes_range(self) -> Bool { @is_dash() or @text == "to" }

pub fn Token.says_total(self) -> Bool { @text is "total" | "totals" }

// It's empty past either end of the line.
pub fn text_at(line: [Token], at: Int) -> Text { line.get(at)?.text else "" }

// The same, but it's also empty if there's a space before that token.
pub fn joined_at(line: [Token], at: Int) -> Text {
  if line.get(at)?.gap == 0 { line[at].text } else { "" }
}

test "tokens keep their places in bytes" {
  tokens = tokenize("Arrêt  #12–B")
  expect tokens.map(token => token.text) == ["arrêt", "#", "12", "–", "b"]
  expect tokens.map(token => token.start) == [0, 8, 9, 11, 14]
  expect tokens.map(token => token.gap) == [0, 2, 0, 0, 0]
}
