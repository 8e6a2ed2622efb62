// What a volunteer types while they wait.
import streams
import system
import tasks
import ./names
import ./records { Skills }

// A yes names its call. Otherwise one that was typed early, or just as a call fell through, would
// be taken for the answer to the next, which may be for another village.
pub type Answer = accept(call: Size) | leave | unclear | correct(Skills) | bad_skills

fn parse(line: [u8]) -> Answer {
  text = line.utf8_lossy()
  (words, is_unclosed) = split_quoted(text)
  if words.first() is some(first) and first.equals_no_case_ascii("skills") {
    if is_unclosed or line.utf8() is none { return :bad_skills }
    skills = names.parse_list(words[1..]) catch _ { return :bad_skills }
    return :correct(Skills.of(Set.of(skills).keys()) else return :bad_skills)
  }

  match text.lower_ascii().words().list() {
    ["yes", number] if number.to_int() is some(typed) and Size.of(typed) is some(call) =>
      :accept(call)
    ["no"] | ["no", _] => :leave
    else => :unclear
  }
}

// Splits at the spaces that are outside double quotes, and says if one was left open. A comma can
// end the first word too. Later ones are left for the list of skills.
fn split_quoted(line: Str) -> (List<Text>, Bool) {
  var words = List<Text>(), is_in_word = false, is_quoted = false
  for char in line.chars {
    if not is_quoted and (char.is_space() or (char == ',' and words.size <= 1)) {
      is_in_word = false
      continue
    }

    if not replace(edit is_in_word, true) { words.push("") }
    if char == '"' { is_quoted = not is_quoted } else { words[words.size - 1].push_char(char) }
  }

  (words, is_quoted)
}

expect parse(" YES  12 ") == :accept(12)
expect parse("no") == :leave
expect parse(each("yes", "yes -1", "yes 1 2", "y", "not now", "")) == :unclear
expect parse(each("skill medic", "skillsmedic", "my skills", `"yes" 1`, "no, skills x")) == :unclear
expect parse(`SKILLS Radio,"First  Aid", radio cook`) == :correct(["radio", "first aid", "cook"])
expect parse("skills,,no\tyes\u{a0}1\u{3000}রহিমা, ") == :correct(["no", "yes", "1", "রহিমা"])

expect parse(`skills "cut, lift" first" "aid o'neil`)
  == :correct(["cut", "lift", "first aid", "o'neil"])

expect parse(`skills cut,"",lift`) == :correct(["cut", "lift"])
expect parse("skills {each("", ",", `""`, `a " "`, `a "b`, "a .b", "a \u{200b}")}") == :bad_skills
expect parse(concat(["skills a", [0xff]])) == :bad_skills

test "quoted skills come out as they would from the command line" (typed: List<Text>) {
  skills = typed.map(skill => skill.replace(`"`, ""))
  comma = each(",", "")
  answer = parse("skills{comma}" + skills.map(skill => " \"{skill}\"{comma}").join(""))
  cleaned = names.parse_list(skills.map(skill => skill + comma)) catch _ { [] }
  if answer is :correct(found) {
    expect found.all(skill => cleaned.has(skill) and found.count(other => other == skill) == 1)
    expect cleaned.all(skill => found.has(skill))
  } else {
    expect answer == :bad_skills and cleaned.is_empty()
  }
}

// As much as Linux keeps in a pipe, and more than it does for a terminal. Reading further ahead
// would only fill the memory, if the input is endless.
const most_lines_ahead = 65536

pub type Keyboard {
  is_used: Bool,
  is_piped: Bool,
  lines: streams.LineReader,
  unheard: Deque<Answer> = Deque(),
  call: Size? = none,                // the one on the screen
  last_look: MonotonicTime? = none,  // none until the first wait
  has_ended: Bool = false,
}

// One that isn't used leaves standard input alone, so the check-in can run in the background.
pub fn Keyboard.new(is_used: Bool) -> Keyboard {
  is_piped = not Terminal.is_terminal(:input)
  Keyboard { is_used, is_piped, lines: streams.LineReader.new(system.no_limit) }
}

pub fn Keyboard.next(edit self) -> Answer? { @unheard.pop_front() }

// Returns when there may be an answer, and loses nothing if it's canceled. Once the input has ended
// the volunteer can't answer any call, so that counts as leaving.
pub fn Keyboard.wait(edit self) {
  if @unheard.is_empty() {
    if not @is_used { _ = tasks.sleep(forever) } else if not @has_ended { _ = @read() }
    if @has_ended { @unheard.push_back(:leave) }
  }

  @last_look = Clock.monotonic()
}

// Reads what has been typed so far. What's piped in from the start is left for the first wait,
// since it may answer the call that the check-in itself brings.
pub fn Keyboard.catch_up(edit self) {
  if not @is_used or (@is_piped and @last_look is none) { return }
  while not @has_ended and @unheard.size < most_lines_ahead {
    if not tasks.race(() => @read(), () => tasks.sleep(5ms)).0 { return }
  }
}

// For a process that's busy: whether the volunteer has left, behind any lines that are still to be
// heard. It looks only now and then, so that those are heard in order if the delay is short.
pub fn Keyboard.finds_leaving(edit self) -> Bool {
  now = Clock.monotonic()
  if now - (@last_look else return false) < 200ms { return false }

  @last_look = now
  @catch_up()
  @has_ended or @unheard.has(:leave)
}

pub fn Keyboard.finds_correction(edit self) -> Bool {
  @catch_up()
  @unheard.any(answer => answer is :correct(_))
}

// The screen now shows another call, or none. The next may have the same number as the last, so
// this drops any yes to that one that's still to be heard.
pub fn Keyboard.change_call(edit self, call: Size?) {
  last = replace(edit @call, call) else return
  for at in 0..@unheard.size {
    if @unheard[at] == :accept(last) { @unheard.set(at, :unclear) }
  }
}

// Returns false if nothing came.
fn Keyboard.read(edit self) -> Bool {
  var typed = match Stdin.read(4096) {
    :ok(bytes) => bytes
    :timed_out | :canceled => return false
    :closed | :failed(_) | :malformed => {
      @has_ended = true
      return false
    }
  }

  // A yes is for the call on the screen. But a script may send one along with a correction, for the
  // call that that brings.
  var may_be_early = false
  while (@lines.next_from_buffer(edit typed, false) catch _ { panic("lines have no limit") }) {
    answer = parse(@lines.line())
    if answer is :correct(_) { may_be_early = @is_piped }
    is_void = answer is :accept(call) and call != @call and not may_be_early
    @unheard.push_back(if is_void { :unclear } else { answer })
  }

  true
}
