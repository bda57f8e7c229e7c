test "each name leads back to its own secret" {
  secret = each(0..64)
  expect from_name(name(secret)) == secret
  expect from_name_or_number("{secret}") == secret
}

test "the color counts in eights, and the animal in ones" {
  expect name(0) == "black ant" and name(34) == "green cat" and name(63) == "white hare"
}

test "case, hyphens and extra spaces don't matter" {
  expect from_name(each("Green Cat", "green-cat", "  GREEN   cat ")) == 34
}

test "either word may be cut short" {
  expect from_name(each("gre cat", "green c", "g c", "G-Ca")) == 34
}

test "every cut of a name is its own secret, unless it could be black or blue" {
  secret = each(0..64)
  for color_size in 1..=color(secret).size {
    for animal_size in 1..=animal(secret).size {
      color_part = color(secret)[..color_size]
      text = "{color_part} {animal(secret)[..animal_size]}"
      if color_part is "b" | "bl" {
        expect from_name(text) fails :black_or_blue
      } else {
        expect from_name(text) == secret
      }
    }
  }
}

test "a short name needs both parts in order, with no wrong or extra letter" {
  text = each("g", "green", "g-", "-c", "-", "c g", "g c c", "grn cat", "green cats", "reen at")
  expect from_name(text) fails :not_a_secret
}

test "the initials may be run together, and nothing else may" {
  expect from_name(each("gc", "GC", " gC ")) == 34
  expect from_name(
    each("gcat", "greenc", "greencat", "gca", "grc", "cg", "gc c", "é")
  ) fails :not_a_secret
}

test "two letters are a secret just if they're its initials, and no other's" {
  for first in "abcdefghijklmnopqrstuvwxyz".chars {
    for second in "abcdefghijklmnopqrstuvwxyz".chars {
      row = "-royg-pw".char_list().find(first)
      column = "abcdefgh".char_list().find(second)
      text = "{first}{second}"
      if row is some(eights) and column is some(ones) {
        expect from_name(text) == 8 * eights + ones
      } else {
        expect from_name(text) fails
      }
    }
  }
}

test "anything else isn't a secret" {
  text = each("", "cat", "cat green", "pink cat", "green cat cat", "64", "-1", "-green-cat-x")
  expect from_name_or_number(text) fails :not_a_secret
}

test "a small chart has only its own secrets" {
  expect chart(2) == "           ant  bear\n  black      0     1"
}
