// What a line that a volunteer types means.
import ./names
import ./records { Skills }

// A yes names its call. Otherwise one that was typed early, or just as a call fell through, would
// be taken for the answer to the next, which may be for another village.
pub type Answer = accept(call: Size) | leave | unclear | correct(Skills) | bad_skills

pub fn parse(line: [u8]) -> Answer {
  text = line.utf8_lossy()
  (words, is_unclosed) = split_quoted(text)
  if words.first() is some(first) and first.equals_no_case_ascii("skills") {
    if is_unclosed or line.utf8() is none { return :bad_skills }
    skills = names.parse_list(words[1..]) catch _ { return :bad_skills }
    return :correct(Skills.of(Set.of(skills).keys()) else return :bad_skills)
  }

  match text.lower_ascii().words().list() {
    ["yes", number] if number.to_int() is some(typed) and Size.of(typed) is some(call) =>
      :accept(call)
    ["no"] | ["no", _] => :leave
    else => :unclear
  }
}

// Splits at the spaces that are outside double quotes, and says if one was left open. A comma can
// end the first word too. Later ones are left for the list of skills.
fn split_quoted(line: Str) -> (List<Text>, Bool) {
  var words = List<Text>(), is_in_word = false, is_quoted = false
  for char in line.chars {
    if not is_quoted and (char.is_space() or (char == ',' and words.size <= 1)) {
      is_in_word = false
      continue
    }

    if not replace(edit is_in_word, true) { words.push("") }
    if char == '"' { is_quoted = not is_quoted } else { words[words.size - 1].push_char(char) }
  }

  (words, is_quoted)
}

expect parse(" YES  12 ") == :accept(12)
expect parse("no") == :leave
expect parse(each("yes", "yes -1", "yes 1 2", "y", "not now", "")) == :unclear
expect parse(each("skill medic", "skillsmedic", "my skills", `"yes" 1`, "no, skills x")) == :unclear
expect parse(`SKILLS Radio,"First  Aid", radio cook`) == :correct(["radio", "first aid", "cook"])
expect parse("skills,,no\tyes\u{a0}1\u{3000}রহিমা, ") == :correct(["no", "yes", "1", "রহিমা"])

expect parse(`skills "cut, lift" first" "aid o'neil`)
  == :correct(["cut", "lift", "first aid", "o'neil"])

expect parse(`skills cut,"",lift`) == :correct(["cut", "lift"])
expect parse("skills {each("", ",", `""`, `a " "`, `a "b`, "a .b", "a \u{200b}")}") == :bad_skills
expect parse(concat(["skills a", [0xff]])) == :bad_skills

test "quoted skills come out as they would from the command line" (typed: List<Text>) {
  skills = typed.map(skill => skill.replace(`"`, ""))
  comma = each(",", "")
  answer = parse("skills{comma}" + skills.map(skill => " \"{skill}\"{comma}").join(""))
  cleaned = names.parse_list(skills.map(skill => skill + comma)) catch _ { [] }
  if answer is :correct(found) {
    expect found.all(skill => cleaned.has(skill) and found.count(other => other == skill) == 1)
    expect cleaned.all(skill => found.has(skill))
  } else {
    expect answer == :bad_skills and cleaned.is_empty()
  }
}
