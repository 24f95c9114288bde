// Splits any text, story or not, into words, figures and signs.
import unicode

pub type TokenKind = word | figure | sign

// `text` is as the clerk typed it, and `key` is what's compared.
pub data Token { kind: TokenKind, text: Text, key: Text, follows_space: Bool }

// An accent may be typed as a character of its own, after its letter.
fn is_in_word(c: Char) -> Bool {
  unicode.is_letter(c) or unicode.category(c) == :nonspacing_mark or c == '_'
}

// Returns where the run that starts at `start` ends. One joiner between two members doesn't end it.
fn run_end(
  chars: [Char],
  start: Size,
  is_member: fn(Char) -> Bool,
  is_joiner: fn(Char) -> Bool,
) -> Int {
  var end = start + 1
  while chars.get(end) is some(c) {
    joins = is_joiner(c) and chars.get(end + 1) is some(next) and is_member(next)
    if not (is_member(c) or joins) { break }
    end += 1
  }

  end
}

pub fn tokenize(words: Str) -> List<Token> {
  chars = words.char_list()
  var tokens = List<Token>(), at = 0
  while chars.get(at) is some(first) {
    if first.is_space() {
      at += 1
      continue
    }

    (kind, end) = if first.is_digit() {
      (TokenKind.figure, run_end(chars, at, c => c.is_digit(), c => c is '.' | ',' or c.is_space()))
    } else if is_in_word(first) {
      (TokenKind.word, run_end(chars, at, is_in_word, c => c is '-' | '\'' | '’'))
    } else {
      (TokenKind.sign, at + 1)
    }

    var text = ""
    for c in chars[at..end] {
      text.push_char(if c.is_space() { ' ' } else { c })
    }

    key = unicode.name_key(text).replace("’", "'")
    tokens.push(Token { kind, text, key, follows_space: at > 0 and chars[at - 1].is_space() })
    at = end
  }

  tokens
}

// The key of the token at `at`, or "" past the end.
pub fn key_at(tokens: [Token], at: Int) -> Str {
  if tokens.get(at) is some(token) { token.key } else { "" }
}
