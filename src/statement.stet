// One line of an order, such as `flap lip on=front edge=tip height=12`.
import shlex
import ./formula { Formula }
import ./length { Length }
import ./refusal { Refusal }

// Each reader below takes what it reads out of the statement, so that `finish` can refuse the rest.
pub type Statement {
  pub readonly line: Int,
  pub readonly keyword: Text,
  words: Deque<Text>,
  settings: Map<Text, Text>,
}

// Some editors start a new line at these and some don't, so it isn't clear where a comment ends.
const odd_line_breaks: List<Char> = ['\r', '\u{b}', '\u{c}', '\u{85}', '\u{2028}', '\u{2029}']

// Returns none for a line that's blank or only a comment.
pub fn parse(text: Str, line: Int) -> Statement? {
  if text.trim().char_list().any(char => odd_line_breaks.has(char)) {
    fail Refusal { line, reason: "a line break here isn't LF or CR LF: retype it" }
  }

  all_words = shlex.split(text, skip_comments: true)
    else fail Refusal { line, reason: why_unreadable(text) }
  keyword = try all_words.first()

  var statement = Statement { line, keyword, words: Deque(), settings: Map() }
  for word in all_words[1..] {
    (key, some(value)) = word.cut('=') else {
      statement.words.push_back(word)
      continue
    }

    if key.is_empty() or value.is_empty() {
      fail statement.refusal("'{word}' should be name=value, with no spaces")
    }

    if statement.settings.has(key) { fail statement.refusal("{key}= is given twice") }
    statement.settings[key] = value
  }

  statement
}

// Why a line can't be split into words.
fn why_unreadable(text: Str) -> Text {
  // The space keeps a last backslash from escaping the quote that's tried.
  has_open_quote =
    ["'", "\""].any(quote => shlex.split("{text} {quote}", skip_comments: true) is not none)
  match (has_open_quote, text.ends_with("\\")) {
    (true, true) => "a quote is left open, and the line ends in a backslash"
    (true, false) => "a quote is left open"
    (false, true) => "the line ends in a backslash"
    (false, false) => "an escape inside $'...' can't be read"
  }
}

pub fn Statement.refusal(self, reason: Str) -> Refusal { Refusal { line: @line, reason } }

// The name after the keyword. It may end up in a file's name, so it's kept to plain characters.
pub fn Statement.name(edit self) -> Text {
  name = @words.pop_front() else fail @refusal("{@keyword} needs a name")
  is_plain = name.bytes.all(byte => byte.is_letter() or byte.is_digit() or byte is '_' | '-' | '.')
  if not is_plain or name.is_empty() or name.starts_with(".") or name.starts_with("-") {
    fail @refusal("'{name}' can't be a name: use a letter or a digit, and then those or _ - .")
  }

  name
}

// The keys that haven't been read yet.
pub fn Statement.keys(self) -> List<Text> { @settings.keys() }

pub fn Statement.has(self, key: Str) -> Bool { @settings.has(key) }

pub fn Statement.text(edit self, key: Str) -> Text {
  @settings.swap_remove(key) else fail @refusal("{@keyword} needs {key}=")
}

pub fn Statement.length(edit self, key: Str) -> Length {
  text = @text(key)
  length.parse(text) else fail @refusal(
    "{key}={text} should be millimeters, up to 1000000 and with at most two decimals"
  )
}

pub fn Statement.formula(edit self, key: Str) -> Formula {
  text = @text(key)
  formula.parse(text) else fail @refusal(
    "{key}={text} should be millimeters with at most two decimals, or a formula like W/2-10"
  )
}

pub fn Statement.finish(self) {
  if @words.first() is some(word) {
    fail @refusal("'{word}' should be name=value, with no spaces")
  }

  if @keys().first() is some(key) { fail @refusal("{@keyword} doesn't take {key}=") }
}
