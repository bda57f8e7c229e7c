test "each name leads back to its own secret" {
  secret = each(0..64)
  expect from_name(name(secret)) == secret
  expect from_name_or_number("{secret}") == secret
}

test "the color counts in eights, and the animal in ones" {
  expect name(0) == "black ant" and name(34) == "green cat" and name(63) == "white hare"
}

test "case, hyphens and extra spaces don't matter" {
  expect from_name(each("Green Cat", "green-cat", "  GREEN   cat ")) == 34
}

test "anything else isn't a secret" {
  text = each("", "cat", "cat green", "pink cat", "green cat cat", "64", "-1", "-green-cat-x")
  expect from_name_or_number(text) is none
}

test "a small chart has only its own secrets" {
  expect chart(2) == "           ant  bear\n  black      0     1"
}
