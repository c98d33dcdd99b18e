// Picks parts out of a screen's text.
import /src/labels

// Returns the barcodes in the list of specimens.
pub fn listed(screen: Str) -> Text {
  rows = screen.lines().filter(line => line.starts_with("│H0"))
  rows.map(line => line.trim_prefix("│")[..5]).join(" ")
}

// Returns the lines of text between the open dialog's borders. A line of the screen may begin with
// the border of a panel that's behind it.
pub fn dialog_lines(screen: Str) -> List<Text> {
  screen.lines()
    .filter_map(line => line.split_text("│").get(if line.starts_with("│") { 2 } else { 1 }))
    .map(line => labels.tidy(line))
    .filter(line => line != "")
}

// Returns the lines under the history's heading "Corrections".
pub fn corrections_in(screen: Str) -> List<Text> {
  lines = dialog_lines(screen)
  heading = lines.find("Corrections") else return []
  copy lines[heading + 1..]
}

// Returns the dates of the determinations in the history that's on the screen.
pub fn history_dates(screen: Str) -> List<Text> {
  lines = dialog_lines(screen)
  determinations = lines[..lines.find("Corrections") else lines.size]
  determinations.filter(line => line[0].is_digit()).map(line => copy line.cut(' ').0)
}

// A name may wrap at a space or after a hyphen.
pub fn unwrapped(text: Str) -> Text { text.replace(" ", "").replace("\n", "") }
