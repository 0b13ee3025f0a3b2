data Sample is Json { text: Text, count: Int = 0, at: Moment? = none }

fn text_of(body: Str) -> Text {
  var text = ""
  with Http = web.FakeHttp { replies: [web.reply(200, body)] } {
    read_all<Sample>(
      Server("STATUS_URL", "https://status.example"),
      none,
      _ => "/",
      page => {
        text = page.text
        none
      },
    )
  }

  text
}

// A part of a JSON string, and what it means by itself. Some only look like an escape, or like the
// mistakes below.
table Piece      | sent: Str     | alone: Str {
  high           | `\ud83d`      | "\u{fffd}"
  high_capitals  | `\uD83D`      | "\u{fffd}"
  low            | `\ude00`      | "\u{fffd}"
  emoji          | "\u{1f600}"   | "\u{1f600}"
  escaped_letter | `\u00e9`      | "é"
  backslash      | `\\`          | `\`
  quote          | `\"`          | `"`
  digits         | "ud83d"       | "ud83d"
  punctuation    | "// /* NaN,]" | "// /* NaN,]"
}

fn spelled(pieces: [Piece]) -> Text { pieces.map(piece => piece.sent).join("") }

test "each half that has no partner is read as U+FFFD, and the rest as it was sent" (
  pieces: List<Piece>,
) {
  var expected = ""
  for at, piece in pieces {
    if piece is :low and at > 0 and pieces[at - 1] is :high | :high_capitals {
      _ = expected.pop()
      expected.add("\u{1f600}")
    } else {
      expected.add(piece.alone)
    }
  }

  sent = spelled(pieces)
  expect text_of("\{\"text\": \"{sent}\", \"unknown {sent}\": [\"{sent}\"]\}") == expected
}

test "other bad JSON is refused, whatever text it has" (pieces: List<Piece>) {
  ending = each(
    "",
    ",}",
    "} }",
    "} // a comment",
    " /* a comment */}",
    `, "unknown": [1,]}`,
    `, "unknown": NaN}`,
    `, "unknown": -Infinity}`,
    `, "unknown": "\ud83"}`,
    `, "unknown": ` + "[".repeat(200) + "NaN" + "]".repeat(200) + "}",
    `, "text": ""}`,
    `, "count": "5"}`,
    `, "at": 1801440000}`,
  )
  expect text_of(`{"text": "` + spelled(pieces) + `"` + ending) fails error.Error { .. }
}
