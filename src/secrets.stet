// What the secrets are called. A name is a color and an animal, so there are only sixteen words to
// learn. The colors go from black through the rainbow to white, and the animals from A to H.
import ./trick { Number }

const colors: [Str; 8] = ["black", "red", "orange", "yellow", "green", "blue", "purple", "white"]
const animals: [Str; 8] = ["ant", "bear", "cat", "dog", "eel", "fox", "goat", "hare"]

pub fn color(secret: Number) -> Str { colors[secret / 8] }

pub fn animal(secret: Number) -> Str { animals[secret % 8] }

pub fn name(secret: Number) -> Text { "{color(secret)} {animal(secret)}" }

pub type Refusal =
  | not_a_secret
  | black_or_blue  // it would be a name, but its color is cut so short that it fits both

pub const three_letters_hint = "Black and blue need three letters: type bla or blu."

// Either word may be cut short.
pub fn from_name(text: Str) -> Number {
  (color_part, animal_part) = split_name(text) else fail Refusal.not_a_secret
  from_parts(color_part, animal_part)
}

// Returns what was typed for the color and for the animal, whose initials may be run together.
// Ignores case, and takes a hyphen for a space, so that a name needs no quotes in a shell.
fn split_name(text: Str) -> (List<u8>, List<u8>)? {
  plain = text.lower_ascii().replace("-", " ")
  match plain.words().list() {
    [color_word, animal_word] => (color_word.bytes, animal_word.bytes)
    // These are split as bytes, since the two may be one character, such as é.
    [initials] if initials.size == 2 => (initials.bytes[..1], initials.bytes[1..])
    else => none
  }
}

spec fn could_mean(color_part: [u8], animal_part: [u8], secret: Number) -> Bool {
  color(secret).starts_with(color_part) and animal(secret).starts_with(animal_part)
}

fn from_parts(color_part: [u8], animal_part: [u8]) -> Number {
  // However a name is cut short, it's never taken for another secret's.
  claim if succeeds {
    every secret: Number {
      could_mean(color_part, animal_part, secret) == (secret == result)
    }
  }

  // It's only refused if it could be another's too.
  claim every secret: Number {
    if fails and could_mean(color_part, animal_part, secret) {
      any other: Number {
        other != secret and could_mean(color_part, animal_part, other)
      }
    }
  }

  // A name in full always means its own secret.
  claim every secret: Number {
    if color_part == color(secret).bytes and animal_part == animal(secret).bytes {
      succeeds and result == secret
    }
  }

  :one(column) = find_by_start(animals, animal_part) else fail Refusal.not_a_secret
  match find_by_start(colors, color_part) {
    :one(row) => 8 * row + column
    :no_word => fail Refusal.not_a_secret
    // A guess would mark someone on an answer that they didn't give.
    :several => fail Refusal.black_or_blue
  }
}

type Found = no_word | one(index: Int) | several

fn find_by_start(words: [Str; 8], start: [u8]) -> Found {
  if words.count(word => word.starts_with(start)) > 1 { return :several }
  :one(words.find_where(word => word.starts_with(start)) else return :no_word)
}

pub fn from_name_or_number(text: Str) -> Number {
  number = text.parse_digits(10) else return from_name(text)
  Number.of(number) else fail Refusal.not_a_secret
}

// Returns a table of the first `count` secrets, with a color in each row and an animal in each
// column.
pub fn chart(count: Int) -> Text {
  require 1 <= count <= 64

  var text = " ".repeat(8)
  for secret in 0..min(count, 8) { text.add(animal(secret).pad_start(6)) }
  for secret in 0..count {
    if secret % 8 == 0 { text.add("\n  {color(secret).pad_end(6)}") }
    text.add("{secret}".pad_start(6))
  }

  text
}
