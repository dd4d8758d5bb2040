fn read_flap(text: Str) -> Text {
  {
    var statement = parse(text, 4) else return "blank"
    summary = "{statement.keyword} {statement.name()} {statement.length("height")}"
    statement.finish()
    summary
  } catch e {
    "{e.line}: {e.reason}"
  }
}

expect read_flap("  # only a comment") == "blank"
expect read_flap("\tflap  lip height='1.5'  # a comment's ignored") == "flap lip 150"
expect read_flap("flap height=1") == "4: flap needs a name"
expect read_flap("flap lip") == "4: flap needs height="
expect read_flap("flap lip height=1 height=2") == "4: height= is given twice"
expect read_flap("flap lip height=1 hieght=2") == "4: flap doesn't take hieght="
expect read_flap("flap lip height=1 + 2") == "4: '+' should be name=value, with no spaces"
expect read_flap("flap lip height = 1") == "4: '=' should be name=value, with no spaces"
expect read_flap("flap lip height= 1") == "4: 'height=' should be name=value, with no spaces"
expect read_flap("flap lip height=\"1") == "4: a quote is left open"
expect read_flap("flap lip height=1.005").starts_with("4: height=1.005 should be millimeters")

test "a name can't lead out of a folder" {
  expect read_flap("flap {each("../x", "a/b", "..", "''", "-rf", "<b>")} height=1")
    .contains("can't be a name")
}

// Text that can be read, though it has quotes and backslashes in it.
const sound_words: List<Str> = ["a", `"it's"`, `'"'`, `'\'`, `\'`, `\\`, `"\""`, `$'\''`]

test "a line that can't be split into words is told what's really wrong with it" {
  (ending, reason) = each(
    (`\`, "the line ends in a backslash"),
    (`b\\\`, "the line ends in a backslash"),
    (`'b`, "a quote is left open"),
    (`"b\"`, "a quote is left open"),
    (`$'b\'`, "a quote is left open"),
    (`"b\`, "a quote is left open, and the line ends in a backslash"),
    (`'b\`, "a quote is left open, and the line ends in a backslash"),
    (`$'\c'`, "an escape inside $'...' can't be read"),
    (`$'\x'`, "an escape inside $'...' can't be read"),
  )
  line = "flap {sound_words[each(0..sound_words.size)]}{each("", " ")}{ending}"
  expect read_flap(line) == "4: {reason}"
}

test "a backslash that's escaped, or is in a comment, doesn't refuse its line" {
  expect parse("flap {each(`a\\`, `a # b\`)}", 4) is not none
}
