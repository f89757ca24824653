// Writes the text of a site and of its savings.

import ./savings { Saving }
import ./sites { Site }

pub fn describe_site(site: Site) -> Text {
  var text = "{on_one_line(site.name)}: {site.call_count.with_noun("call", "calls")}"
  for saving in site.savings { text.add("\n  {saving}") }
  text
}

pub fn describe_saving(saving: Saving) -> Text {
  related = saving.related_sites.map(site => on_one_line(site)).join(", ")
  reason = match saving.fix {
    :reuse => "repeats a read made at {related}"
    :batch if saving.related_sites.is_empty() => "is called for one item at a time"
    :batch => "is called for each item from {related}"
    :overlap => "could start together with {related}"
  }

  var remarks = List<Text>()
  if saving.access is :write { remarks.push("writes") }
  if saving.fix_count > 1 {
    fixes = if saving.fix is :batch { "batches" } else { "overlaps" }
    remarks.push("{saving.fix_count.with_commas()} separate {fixes}")
  }

  suffix = if remarks.is_empty() { "" } else { " ({remarks.join(", ")})" }
  "{saving.fix.name} saves {saving.round_trips}: `{on_one_line(saving.shape)}` {reason}{suffix}"
}

const line_breaks = ascii_set("\n\r")
const blanks = ascii_set(" \t")

// Keeps a shape or a site from breaking up the text. Each run of blanks and line breaks that holds
// a line break is shown as one space, or as nothing at either end. Other blanks are kept.
pub fn on_one_line(text: Str) -> Text {
  var lines = text.split_in(line_breaks)
  for at in 1..lines.size {
    lines[at - 1] = lines[at - 1].trim_end_chars(blanks)
    lines[at] = lines[at].trim_start_chars(blanks)
  }

  lines.retain(line => not line.is_empty())
  lines.join(" ")
}
