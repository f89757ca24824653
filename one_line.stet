// Keeps a shape or a site from breaking up a report's text.

const line_breaks = ascii_set("\n\r")
const blanks = ascii_set(" \t")

// Shows each run of blanks and line breaks that holds a line break as one space, or as nothing at
// either end. Other blanks are kept.
pub fn on_one_line(text: Str) -> Text {
  var lines = text.split_in(line_breaks)
  for at in 1..lines.size {
    lines[at - 1] = lines[at - 1].trim_end_chars(blanks)
    lines[at] = lines[at].trim_start_chars(blanks)
  }

  lines.retain(line => not line.is_empty())
  lines.join(" ")
}
