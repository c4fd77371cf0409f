// The syntax that labs and requests share. Each line is a keyword and some words, and # begins a
// comment.

pub data Statement { line: Int, keyword: Text, words: List<Text> }

// What's wrong with a lab or a request, and on which line if it's about one.
pub data Mistake { line: Int?, message: Text }

pub fn Statement.mistake(self, message: Str) -> Mistake { Mistake { line: @line, message } }

pub fn parse(text: Str) -> List<Statement> {
  var statements = List<Statement>()
  for index, line in text.trim_prefix("\u{feff}").lines() {
    if line.trim().has('\r') {
      fail Mistake { line: index + 1, message: "a line has to end with LF or CR LF, not CR alone" }
    }

    (code, _) = line.cut('#')
    words: List<Text> = code.words().map(word => copy word)
    keyword = words.first() else continue
    statement = Statement { line: index + 1, keyword, words: words[1..] }
    if words.any(word => word.chars.any(c => c.is_unsafe_to_print())) {
      fail statement.mistake("there's a control character in this line")
    }

    if keyword is not "router" | "cable" {
      fail statement.mistake("a line has to begin with router or cable")
    }

    statements.push(statement)
  }

  statements
}

expect parse("\u{feff}# A lab\r\n\r\n router\ta  b # c\r\n")
  == [Statement { line: 3, keyword: "router", words: ["a", "b"] }]

expect parse("router a\nswitch b") fails Mistake { line: 2, .. }
expect parse("router a\u{0}") fails Mistake { line: 1, .. }
expect parse("router a # first\rrouter b") fails Mistake { line: 1, .. }

test "whatever ends its lines, a file is read in full or refused" {
  endings: List<Text> = ["\n", "\r\n", "\r\r\n", "\r", "\n\r"]
  comment = each("", " # a comment")
  text = "router a{comment}{each(endings)}router b{comment}{each(endings)}cable a b{each(endings)}"
  statements = parse(text) catch _ {
    expect text.replace("\r\n", "").has('\r')
    return
  }

  expect statements.map(statement => statement.words.join(" ")) == ["a", "b", "a b"]
}
