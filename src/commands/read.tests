// `onecoin read`, and the ways to type a tray, which `turn` shares.
import shlex
import server/scenarios { run_command }
import /src/by_hand { letters }
import /src/main { expect_refused, output_of, with_tool }

// Ways to type a tray, by what goes between its rows and between the coins in a row.
table Typing     | between_rows: Str | between_coins: Str {
  spaces         | " "               | ""
  tabs           | "\t "             | ""
  slashes        | "/"               | ""
  spaced_slashes | " / / "           | " "
  lines          | "\n"              | " "
  blank_lines    | "\r\n\r\n"        | "\t"
}

type RowLength = Int where 1 <= it <= 9

// Returns rows of these lengths as one argument. The margin goes before and after all the letters.
fn typed(lengths: [Int], word: u64, typing: Typing, margin: Str) -> Text {
  var faces = word
  rows = lengths.map(length => {
    row = letters(length, faces)
    faces = faces.rotate_right(length % 64)
    row.char_list().map(letter => "{letter}").join(typing.between_coins)
  })

  shlex.join(["{margin}{rows.join(typing.between_rows)}{margin}"])
}

test "read names the secret" with scenarios {
  with_tool(() => {
    expect output_of("read TTHHTHTT").ends_with("Secret 4 is black eel.\n")
  })
}

test "a tray of the wrong size is refused" with scenarios {
  with_tool(() => { expect_refused("read HTH", "2, 4, 8, 16, 32 or 64 letters") })
}

test "uneven rows are refused, with their lengths" with scenarios {
  with_tool(() => {
    expect_refused("read TTHTHTT/HTTTTTTTH", "the rows are uneven: 7, 9")
    expect_refused("turn 'TTHHTHTT HHTTHTH TTTTHHHH HTHTHTHT' 5", "the rows are uneven: 8, 7, 8, 8")
  })
}

test "spaces don't end a row if slashes do" with scenarios {
  with_tool(() => {
    screen = output_of("read 'TTH HTHTT/ H T T T T T T H /'")
    expect screen == output_of("read TTHHTHTTHTTTTTTH")
    expect screen.ends_with("Secret 3 is black dog.\n")
  })
}

test "however uneven rows are typed, they're refused with every length" (
  drawn: List<RowLength>,
  word: u64,
  typing: Typing,
) with scenarios {
  // The rows are tried as they are, and with a last one that makes them up to a tray's size.
  var lengths = drawn.map(length => Int(length))
  if each(false, true)
      and [4, 8, 16, 32, 64].first_where(coins => coins > drawn.sum()) is some(coins) {
    lengths.push(coins - drawn.sum())
  }

  if lengths.min() == lengths.max() { return }
  tray = typed(lengths, word, typing, margin: each("", " /\n"))
  message = "the rows are uneven: {lengths.map(length => "{length}").join(", ")} ("
  with_tool(() => {
    expect_refused("read {tray}", message)
    expect_refused("turn {tray} 1", message)
  })
}

test "however even rows are typed, they're read as the letters alone" (
  word: u64,
  shape: u8,
  typing: Typing,
) with scenarios {
  masks = 1 + Int(shape) % 6
  length = 1 << (Int(shape) / 6 % (masks + 1))
  coins = 1 << masks
  tray = typed(List.filled(coins / length, length), word, typing, margin: each("", " /\n"))
  with_tool(() => {
    expect output_of("read {tray}") == output_of("read {letters(coins, word)}")
    expect output_of("turn {tray} 1") == output_of("turn {letters(coins, word)} 1")
  })
}

test "a word with its leading zeros is read as the same tray in letters" (word: u64)
    with scenarios {
  heads = each(word, 0x2c, u64.max_value())
  with_tool(() => {
    expect output_of("read 0x{heads.hex(16).upper_ascii()}")
      == output_of("read {letters(64, heads)}")
  })
}

test "a word with a digit left out is refused" with scenarios {
  with_tool(() => {
    expect output_of("read 0x9e3779b97f4a7c15").ends_with(" is black dog.\n")
    expect_refused("read 0x9e379b97f4a7c15", "a word needs 16 digits, and this has 15")
  })
}

test "a word of any other length is told its length, before the secret is looked at"
    with scenarios {
  digit = each("0", "F")
  with_tool(() => {
    for count in 1..=33 {
      if count == 16 { continue }
      message = "a word needs 16 digits, and this has {count} ("
      expect_refused("read 0x{digit.repeat(count)}", message)
      expect_refused("turn 0x{digit.repeat(count)} 1", message)
    }

    expect_refused("turn 0x2c gx", "a word needs 16 digits, and this has 2")
  })
}

test "the word that a refusal gives as an example can be read" with scenarios {
  with_tool(() => {
    example = run_command("read 0x").stderr.words().first_where(word => word.starts_with("0x"))
      else panic("no example was given")
    expect output_of("read {example}").contains("\nSecret ")
  })
}
