// Draws trays in rows of eight. A coin's position is its row's label plus its column's.
import ./tray { Tray }
import ./trick { Mask, Number }

const head = "●"
const tail = "○"
const uncovered = "·"

pub const legend =
  "{head} is heads and {tail} is tails. A coin's number is its row's plus its column's."

// Three panels and their labels fit in 80 columns.
const panels_abreast = 3
const panel_width = 20
const label_width = 6

pub fn whole(tray: Tray) -> Text { join_blocks([row_labels(tray), grid(tray, _ => true)]) }

// Draws a copy of the tray for each mask, with only the coins under that mask, and their count.
pub fn under_masks(tray: Tray, masks: [Mask]) -> Text {
  masks.chunks(panels_abreast)
    .map(group => {
      labels: List<Text> = [""] + row_labels(tray)
      join_blocks([labels] + group.map(mask => counted_panel(tray, mask)))
    })
    .join("\n\n")
}

fn counted_panel(tray: Tray, mask: Mask) -> List<Text> {
  count = trick.heads_under(tray.heads, mask)
  var lines: List<Text> = ["mask {trick.weight(mask)}"]
  lines.append(grid(tray, coin => trick.covers(mask, coin)))
  lines.push("{count.with_noun("head", "heads")}: {odd_or_even(count)}")
  lines
}

pub fn odd_or_even(count: Int) -> Str {
  if count % 2 == 1 { "odd" } else { "even" }
}

// Returns the column labels, and then a line for each row.
fn grid(tray: Tray, is_shown: fn(Number) -> Bool) -> List<Text> {
  columns = min(tray.coins, 8)
  var lines: List<Text> = [List.filled_by(columns, column => "{column}").join(" ")]
  for first in 0..tray.coins by 8 {
    faces = List.filled_by(columns, column => {
      coin = first + column
      if is_shown(coin) { face(tray, coin) } else { uncovered }
    })

    lines.push(faces.join(" "))
  }

  lines
}

fn face(tray: Tray, coin: Number) -> Str {
  if trick.is_heads(tray.heads, coin) { head } else { tail }
}

fn row_labels(tray: Tray) -> List<Text> {
  var labels: List<Text> = [""]
  for first in 0..tray.coins by 8 { labels.push("{first}".pad_start(label_width - 2)) }
  labels
}

// Sets blocks of lines next to each other. The first holds the row labels, and the others are
// panels.
fn join_blocks(blocks: [List<Text>]) -> Text {
  var lines = List<Text>()
  for index, block in blocks {
    start = if index == 0 { 0 } else { label_width + (index - 1) * panel_width }
    lines.grow_to(block.size, "")
    for row, piece in block { lines[row] = lines[row].pad_end(start) + piece }
  }

  lines.join("\n")
}
