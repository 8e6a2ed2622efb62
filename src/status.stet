// The board, as people read it.
import ./board { Board }

pub fn report(board: Board) -> Text {
  villages = board.waiting_villages().map(village => {
    request = board.request_of(village)
    "{village}, urgency {request.urgency}: {request.roles.join(", ")}"
  })

  section("Villages waiting", villages)
}

fn section(title: Str, lines: [Text]) -> Text {
  if lines.is_empty() { return "{title}: none\n" }
  "{title}:\n" + lines.map(line => "  {line}\n").join("")
}
