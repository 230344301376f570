import ./rules/fixtures { Few, instrument, plan_of }

// Spaces of every kind, and characters that don't show.
const blanks: List<Text> = [
  "", " ", "  ", "\t", "\n", "\u{a0}", "\u{2009}", "\u{202f}", "\u{3000}", "\u{2800}", "\u{200b}",
  "\u{200d}", "\u{200e}", "\u{2060}", "\u{feff}", "\u{ad}", "\u{34f}", "\u{fe0f}", "\u{3164}",
  "\u{e0041}", "\u{1}", "\u{7f}", "\u{fff9}", "\u{fffc}",
]

// Each reads differently from the others, and a blank may go wherever there's a bar.
const readings: List<Text> = [
  "|mai|n|weight|",
  "|main|weight|#|1",
  "main|weight|b|",
  "|me|\u{301}n|",
]

data Spelling { reading: Few, gaps: [u8; 4], is_upper: Bool }

fn Spelling.text(self) -> Text {
  var text = ""
  for at, piece in readings[@reading].split('|').list() {
    if at > 0 { text += blanks[Int(@gaps[at - 1]) % blanks.size] }
    text += if @is_upper { piece.upper_ascii() } else { piece }
  }

  text
}

test "parts are numbered just when their names read the same, and then no two do" (
  spellings: [Spelling; 5],
) {
  var plan = plan_of([])
  plan.parts =
    List.filled_by(5, at => Part { ..instrument(at, 1.0, 0), name: spellings[at].text() })
  var read_out = Set<Text>()
  for at, spelling in spellings {
    number = part_name(plan, at).strip_prefix(spelling.text()) else panic("the name was changed")
    expect number.is_empty() == (spellings.count(other => other.reading == spelling.reading) == 1)
    read_out.add(readings[spelling.reading].replace("|", "") + number.replace(" ", ""))
  }

  expect read_out.size == 5
}
