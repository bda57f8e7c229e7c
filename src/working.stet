// Writes out the working for each role, as a conjuror would do it by eye.
import ./drawing
import ./secrets
import ./tray { Tray }
import ./trick { Number }

pub fn of_reading(tray: Tray) -> Text {
  "{of_spelling(tray)}\nSecret {tray.spells()} is {secrets.name(tray.spells())}."
}

pub fn of_turning(tray: Tray, secret: Number) -> Text {
  require secret < tray.coins

  """
    {of_spelling(tray)}

    To pass {secrets.name(secret)}, which is secret {secret}, put a 1 wherever the two differ:

    {exclusive_or(tray, secret)}

    Turn coin {tray.coin_to_turn(secret)}, which leaves:
    {tray.conjured(secret)}
    """
}

fn of_spelling(tray: Tray) -> Text {
  """
    {drawing.whole(tray)}

    {drawing.under_masks(tray, tray.masks())}

    {sum_of_odd_masks(tray)}
    """
}

// Returns a line such as "Mask 1: 5, mask 2: 3, mask 4: 3, mask 8: 4."
pub fn counts(tray: Tray) -> Text {
  items = tray.masks().map(mask => "{trick.weight(mask)}: {trick.heads_under(tray.heads, mask)}")
  "Mask {items.join(", mask ")}."
}

pub fn sum_of_odd_masks(tray: Tray) -> Text {
  number = tray.spells()
  odd = tray.masks()
    .filter(mask => trick.has_weight(number, mask))
    .map(mask => "{trick.weight(mask)}")
  match odd {
    [] => "No mask is odd, so the tray spells 0."
    [weight] => "Only mask {weight} is odd, so the tray spells {number}."
    else => "Add up the odd masks: the tray spells {odd.join(" + ")} = {number}."
  }
}

// Sets out the step from the tray's number to the coin, with a column for each mask.
pub fn exclusive_or(tray: Tray, secret: Number) -> Text {
  require secret < tray.coins

  [
    columns(tray, "", mask => "{trick.weight(mask)}"),
    bits(tray, "tray", tray.spells()),
    bits(tray, "secret", secret),
    bits(tray, "coin", tray.coin_to_turn(secret)),
  ].join("\n")
}

fn bits(tray: Tray, label: Str, number: Number) -> Text {
  columns(tray, label, mask => "{Int(trick.has_weight(number, mask))}") + "  = {number}"
}

fn columns(tray: Tray, label: Str, cell: fn(trick.Mask) -> Text) -> Text {
  var line = "      {label.pad_end(6)}"
  for mask in reverse tray.masks() { line.add(cell(mask).pad_start(3)) }
  line
}
