// Whole screens that are too long to read in a test. A test spells out the lines that it's about,
// and then compares the rest with a file in transcripts/.
//
// A file has just what the program prints, so a question's line ends in a space, and no reply is
// shown. The codes that wipe the screen are written as <wipe>.

pub const wipe = "\u{1b}[H\u{1b}[2J\u{1b}[3J"

const files = embed "transcripts/"

pub fn transcript(name: Str) -> Text {
  (_, bytes) = files.first_where(file => file.0 == "{name}.txt") else panic("no such transcript")
  bytes.utf8_lossy().replace("<wipe>", wipe)
}
