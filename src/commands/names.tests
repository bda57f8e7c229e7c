// Typing a secret's name, which is the same in `learn`, `practice`, `rehearse` and `turn`.
import server/scenarios { run_command }
import /src/by_hand { letters, name_of }
import /src/main { expect_refused, output_of, with_tool }
import /src/pupil
import ./transcripts { transcript }

const three_letters = "Black and blue need three letters: type bla or blu."

// Which short form of a name is typed.
data Shortening { color_cut: u8, animal_cut: u8, is_hyphenated: Bool, is_upper: Bool }

fn Shortening.apply(self, name: Str) -> Text {
  [color, animal] = name.words().list() else panic("not a name")
  shortest = if color is "black" | "blue" { 3 } else { 1 }
  color_part = color.first_bytes(shortest + Int(@color_cut) % 6)
  animal_part = animal.first_bytes(1 + Int(@animal_cut) % 4)
  are_initials = color_part.size == 1 and animal_part.size == 1
  between = if @is_hyphenated { "-" } else if are_initials { "" } else { " " }
  short = "{color_part}{between}{animal_part}"
  if @is_upper { short.upper_ascii() } else { short }
}

// Answers right, except that the first name is this secret's. `typing` says how each name is typed.
fn sit_naming(arguments: Str, first: Int, typing: fn(Str) -> Text) -> Text {
  var named = 0
  pupil.sit_through(arguments, (_, answer) => {
    if not answer.contains(" ") { return answer }
    named += 1
    if named == 1 { typing(name_of(first)) } else { typing(answer) }
  })
}

// Returns replies that don't name just one secret, each with whether it fits several. They're made
// of every start of a color and of an animal, in either order, and of some words that are neither.
fn unclear_names() -> List<(Text, Bool)> {
  names = List.filled_by(64, secret => name_of(secret))
  var words = Set<Text>()
  words.extend(["x", "bx", "blx", "eels"])
  for word in names.join(" ").words() {
    for size in 1..=word.size { words.add(word[..size]) }
  }

  var replies = List<(Text, Bool)>()
  for first in words {
    // Two letters alone are initials, and are tried below.
    if first.size != 2 or first == "bl" { replies.push((first, false)) }
    for second in words {
      fits = names.count(name => name.starts_with(first) and name.contains(" {second}"))
      if fits == 1 { continue }

      replies.push(("{first} {second}", fits > 1))
      if first.size + second.size == 2 { replies.push(("{first}{second}", fits > 1)) }
      if fits > 1 {
        replies.push((" {first}-{second} ".upper_ascii(), true))
        replies.push(("{first} {second} x", false))
      }
    }
  }

  replies
}

test "practice marks a right short name right" with scenarios {
  with_tool(() => {
    replies = "33\ngb\n25\nye bear\n9\nred b\n24\nY-An\n"
    screen = output_of("practice --role read --rounds 4 --seed 1", replies)
    expect screen.ends_with("You got 4 of 4 rounds right.\n")
    expect screen == transcript("practice_short_names")
  })
}

test "a short name for the wrong secret is corrected" with scenarios {
  with_tool(() => {
    replies = "7\n6\n7\n7\n6\n13\npg\n"
    screen = output_of("practice --role read --coins 32 --rounds 1 --seed 10 --guided", replies)
    expect screen.contains("No, that is secret 54. Secret 13 is red fox")
    expect screen == transcript("practice_wrong_short_name")
  })
}

test "a lesson or a practice prints the same for short names as for full ones" (
  seed: u64,
  first: u8,
  shortening: Shortening,
) with scenarios {
  command = each("learn --lesson 6", "practice --rounds 4 --coins {2 << Int(seed % 6)}")
  arguments = "{command} --seed {seed}"
  with_tool(() => {
    in_full = sit_naming(arguments, first % 64, name => name)
    expect sit_naming(arguments, first % 64, name => shortening.apply(name)) == in_full
  })
}

test "a rehearsal or turn prints the same for a short name as for the full one" (
  seed: u64,
  secret: u8,
  shortening: Shortening,
) with scenarios {
  coins = each(2, 16, 64)
  name = name_of(secret % 64)
  short = shortening.apply(name)
  rehearse = "rehearse Ann Bob --rounds 1 --coins {coins} --seed {seed}"
  turn = "turn {letters(coins, seed)}"
  with_tool(() => {
    expect output_of(rehearse, "\n0\n\n{short}\n0\n0\n")
      == output_of(rehearse, "\n0\n\n{name}\n0\n0\n")
    expect run_command("{turn} '{short}'") == run_command("{turn} '{name}'")
  })
}

test "what isn't a short name is asked for again, and costs nothing" with scenarios {
  with_tool(() => {
    replies = "34\ng\ngreen\ngcat\ngreencat\ncg\ngrn cat\ngreen cats\ng c\n"
    screen = output_of("practice --role read --rounds 1 --seed 28", replies)
    expect screen.count("Type a color and an animal, ? to be shown, or q to stop.") == 7
    expect screen.ends_with("You got 1 of 1 round right.\n")
    expect screen == transcript("practice_unclear_names")
  })
}

test "a name that could be black or blue is told that it needs three letters" with scenarios {
  with_tool(() => {
    replies = "4\nbe\nb eel\nBL-E\nb\nbl\nbx\nbla e\n"
    screen = output_of("practice --role read --coins 8 --rounds 1 --seed 1", replies)
    expect screen.count(three_letters) == 3
    expect screen == transcript("practice_black_or_blue")
  })
}

test "a name that could be black or blue is asked for again, whichever is right" with scenarios {
  // These rounds' secrets are black eel, on a tray that's too small for blue, and blue ant.
  (command, replies, animal, name) = each(
    ("practice --role read --coins 8 --seed 1", "4\n", "eel", "bla e"),
    ("rehearse Ann Bob --seed 3", "\n56\n\n", "ant", "blu a"),
  )

  with_tool(() => {
    screen = output_of("{command} --rounds 1", "{replies}b {animal}\nbl {animal}\n{name}\n")
    expect screen.count(three_letters) == 2
    expect screen.contains("You got 1 of 1") or screen.contains("You passed 1 of 1")
  })
}

test "turn refuses a name that could be black or blue, on any tray" with scenarios {
  with_tool(() => {
    expect_refused(
      "turn {each("TTHHTHTT", "0x000000000000002c")} {each("bc", "b-c", "bl-cat")}",
      three_letters,
    )
  })
}

test "a round asks for three letters just when a name fits several secrets" with scenarios {
  (command, lead_up, ending) = each(
    ("learn --seed 1", "\n\n?\n?\n", ", ? to be shown, or q to stop."),
    ("practice --coins 8 --seed 1", "?\n", ", ? to be shown, or q to stop."),
    ("practice --seed 3", "?\n", ", ? to be shown, or q to stop."),
    ("rehearse Ann Bob --coins 2 --seed 1", "\n0\n\n", ", or q to stop."),
    ("rehearse Ann Bob --seed 3", "\n56\n\n", ", or q to stop."),
  )

  names = unclear_names()
  with_tool(() => {
    screen = output_of(command, lead_up + names.map(((name, _)) => "{name}\n").join(""))
    hints = screen.split_text("\nWhat is the secret called? ").list()[1..]
    for at, (name, fits_several) in names {
      hint = if fits_several { three_letters } else { "Type a color and an animal{ending}" }
      expect (name, hints[at].trim()) == (name, hint)
    }
  })
}

test "turn asks for three letters just when a name fits several secrets" with scenarios {
  with_tool(() => {
    for (name, fits_several) in unclear_names() {
      if not name.trim().lower_ascii().starts_with("b") { continue }
      message = if fits_several { three_letters } else { "SECRET has to be a name" }
      expect_refused("turn HT '{name}'", message)
    }
  })
}

test "a name that's given for a number or a coin isn't told about black and blue" with scenarios {
  (command, replies) = each(
    ("practice --role turn --guided --coins 2", "be\n?\nbe\n?\nbe\n"),
    ("rehearse Ann Bob --coins 8 --seed 2", "\nbe\n3\n\nbla a\nbe\n1\nbe\n"),
  )

  with_tool(() => {
    screen = output_of(command, replies)
    expect screen.count("? Type a ") == 3 and not screen.contains(three_letters)
  })
}
