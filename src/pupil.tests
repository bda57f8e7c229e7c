// A pupil for the tests, who sees only the screen and calls none of the program's code. It works
// coin by coin.
import server/scenarios { start_command }
import ./by_hand { count_under, name_of, spelled_by }

// Runs a command to its end, and returns what it printed. `reply` gets each question's index and
// the pupil's answer to it, and returns what to type.
pub fn sit_through(arguments: Str, reply: fn(Int, Str) -> Text) -> Text {
  process = start_command(arguments)
  var asked = 0
  while process.wait_for_exit(1s) is none {
    process.type_text("{reply(asked, answer_to(process.stdout()))}\n")
    asked += 1
  }

  expect process.exit_code() == 0 and process.stderr() == ""
  process.stdout()
}

fn answer_to(screen: Str) -> Text {
  lines = screen.lines()
  question = lines[lines.size - 1]
  if question.starts_with("Press Enter") { return "" }

  scene = lines.find_last_where(line => line.ends_with("see:") or line.ends_with("lays out:"))
    else panic("no tray was dealt")

  heads = heads_drawn(lines[scene + 3..])
  spelled = spelled_by(heads)
  if question.starts_with("How many heads") { return "{count_under(number_in(question), heads)}" }

  if question.starts_with("What number") { return "{spelled}" }
  if question.starts_with("Which coin") {
    secret = number_in(lines[scene])
    expect lines[scene].contains("whispers \"{name_of(secret)}\"")
    return "{spelled ^ secret}"
  }

  expect question == "What is the secret called? "
  name_of(spelled)
}

// Returns the positions of the heads, in the rows down to the first blank line.
pub fn heads_drawn(rows: [Str]) -> List<Int> {
  var heads = List<Int>()
  for row in rows {
    if row.is_blank() { break }
    for column, face in row.words().list()[1..] {
      if face == "●" { heads.push(number_in(row) + column) }
    }
  }

  heads
}

pub fn number_in(line: Str) -> Int {
  line.bytes.filter(byte => byte.is_digit()).parse_digits(10) else panic("no number in the line")
}

// Returns the role and the size of each round that's on the screen, as in "turn 16, guided".
pub fn rounds_played(screen: Str, heading: Str) -> List<Text> {
  screen.split_text("\n{heading} ").list()[1..].map(round => {
    parts = round.split_text("\n\n").list()
    role = if parts[0].contains("The audience whispers") { "turn" } else { "read" }
    coins = parts[1].count("●") + parts[1].count("○")
    if parts[2].starts_with("How many heads") { "{role} {coins}, guided" } else { "{role} {coins}" }
  })
}
