// The names of volunteers, villages and skills.
import unicode

// A name becomes a file's name. This leaves room for a suffix in the 255 bytes that Linux allows.
const max_bytes = 200

pub type Name = Text where is_name(it)

fn is_name(text: Str) -> Bool {
  1 <= text.size <= max_bytes
    and not text.starts_with(".")
    and not text.has('/')
    and not text.chars.any(char => char.is_unsafe_to_print())
}

pub data BadName { typed: Text }

pub BadName is Shown {
  fn text(self) -> LogLine {
    "{@typed} can't be a name: use 1 to {max_bytes} printable bytes, with no slash or leading dot"
  }
}

// Case, spacing and invisible characters are dropped, so that one person can't join two teams as
// "Ann" and as "ann".
fn tidy(typed: Str) -> Text {
  visible = unicode.split_where(typed, unicode.is_default_ignorable).join("")
  unicode.words(unicode.name_key(visible)).join(" ")
}

pub fn parse(typed: Str) -> Name { Name.of(tidy(typed)) else fail BadName { typed } }

// Reads skills or roles, wherever they're typed. A word may hold several, with commas between them.
pub fn parse_list(words: [Text]) -> List<Name> {
  words.flat_map(word => {
    word.split(',')
      .filter(piece => not (word.has(',') and tidy(piece).is_empty()))
      .map(piece => parse(piece))
  })
}

expect parse_list(["Boat, first aid,", ",", "boat"]) == ["boat", "first aid", "boat"]
expect parse_list(["boat", each("", " ", "a,.b")]) fails BadName { .. }
expect parse_list(["medic,".repeat(100)]).size == 100

expect parse("  Rahima   BEGUM ") == "rahima begum"
expect parse("রহিমা") == "রহিমা"
expect parse("Jose\u{301}") == parse("JOS\u{c9}")
expect parse("a".repeat(200)).size == 200

test "a name can't leave its folder, hide in it or drive a terminal" {
  expect parse(each("", " ", "..", ".ann", "a/b", "a\u{1b}[2J", "a".repeat(201))) fails BadName {
    ..,
  }
}

test "no kind of space or invisible character makes another name, and no letter is lost" {
  for code in u32(0)..0x11_0000 {
    char = Char.of(code) else continue
    if char.is_space() {
      expect parse("{char}ann{char}{char}lee{char}") == "ann lee"
    } else if unicode.is_default_ignorable(char) {
      expect parse("{char} jose{char}\u{301} {char} lee{char}") == "jos\u{e9} lee"
      expect parse("{char}") fails BadName { .. }
    } else if code < 0x1000 and unicode.is_letter(char) {
      expect parse("ann{char}") != "ann"
    }
  }
}
