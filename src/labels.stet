// A line of text that may have numbers in it.
import extra/term_ui as ui
import extra/tui { Style }

const number_chars = ascii_set("0123456789,")

// Like `ui.label`, but it never shows part of a number, which would read as a smaller one.
pub fn with_numbers(text: Str, style: Style = Style {}, width: ui.Length = :fill) {
  ui.with_size(width: width, height: :fixed(1), (columns, _) => {
    ui.label(shortened(text, columns), style: style)
  })
}

fn shortened(text: Str, columns: Size) -> Text {
  if tui.display_width(text) <= columns { return text }
  truncated = tui.truncate(text, columns)
  kept = truncated.trim_suffix("…")
  rest = text.trim_prefix(kept).trim_prefix(",")
  if rest.get(0) is not some('0'..='9') { return truncated }

  words = kept.trim_end_chars(number_chars)
  words + "#".repeat(kept.size - words.size) + "…"
}

test "only a number that's cut is hidden" {
  text = "to 1,200, spread"
  expect [4, 5, 6, 8, 9, 10, 15, 16].map(columns => shortened(text, columns))
    == ["to …", "to #…", "to ##…", "to ####…", "to 1,200…", "to 1,200,…", "to 1,200, spre…", text]
}
