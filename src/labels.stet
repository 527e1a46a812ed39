// Lines of text that may have numbers in them.
import unicode
import extra/term_ui as ui
import extra/tui { Style }

const number_chars = ascii_set("0123456789,.")
const blanks = ascii_set(" \t")

// How many lines the details of a cell, or the name of a lock, may take.
pub const max_lines = 3

// Like `ui.label`, but it never shows part of a number, which would read as a smaller one.
pub fn with_numbers(text: Str, style: Style = Style {}, width: ui.Length = :fill) {
  ui.with_size(width: width, height: :fixed(1), (columns, _) => {
    ui.label(shortened(text, columns), style: style)
  })
}

fn shortened(text: Str, columns: Size) -> Text {
  if tui.display_width(text) <= columns { return text }
  truncated = tui.truncate(text, columns)
  kept = truncated.trim_suffix("…")
  rest = text.trim_prefix(kept).trim_prefix(",").trim_prefix(".")
  if rest.get(0) is not some('0'..='9') { return truncated }

  words = kept.trim_end_chars(number_chars)
  words + "#".repeat(kept.size - words.size) + "…"
}

// Where a line may end, from the easiest to read to the one that fits the most.
type Break = after_phrase | after_word | outside_number

fn Break.is_between(self, before: Str, after: Str) -> Bool {
  if after.get(0) is some(byte) and blanks.has(byte) { return false }
  match self {
    :after_phrase => [", ", ": ", " · "].any(mark => before.ends_with(mark))
    :after_word => before.ends_with(" ")
    :outside_number => not (is_in_number(before.bytes.last()) and is_in_number(after.get(0)))
  }
}

// A name may have a number such as 27.5 in it.
fn is_in_number(byte: u8?) -> Bool { byte is some('0'..='9' | ',' | '.') }

// Splits the text into at most `max_count` lines, each of which starts with the indent, and never
// in the middle of a number. The caller has to cut a line that's too wide. That's either the last,
// which holds all that's left, or one with a number that no line could hold.
pub fn wrap(text: Str, columns: Size, max_count: Size = max_lines, indent: Str = "") -> List<Text> {
  var lines = List<Text>()
  for at in Break.all {
    lines = wrap_at(at, text, columns, max_count, indent)
    if lines.all(line => tui.display_width(line) <= columns) { break }
  }

  lines
}

// Puts two sentences on one line or two, and breaks between them if that shows both whole. The
// second is `subject + ending`. If two lines are too few, what's just before the ending is cut.
pub fn wrap_sentences(
  first: Str,
  subject: Str,
  ending: Str,
  columns: Size,
  indent: Str,
) -> List<Text> {
  var lines = wrap_at(:after_word, "{first} {subject}{ending}", columns, 2, indent)
  if lines.size == 1 { return lines }

  apart: List<Text> = [indent + first, indent + subject + ending]
  if apart.all(line => tui.display_width(line) <= columns) { return apart }

  if lines[1].strip_suffix(ending) is some(start) {
    lines[1] = shortened(start, max(columns - ending.size, 1)) + ending
  }

  lines
}

fn wrap_at(at: Break, text: Str, columns: Size, max_count: Size, indent: Str) -> List<Text> {
  var lines = List<Text>(), start = 0
  while lines.size < max_count - 1 and tui.display_width(indent + text[start..]) > columns {
    end = start + (line_end(at, text[start..], columns, indent) else break)
    lines.push(indent + text[start..end].trim_end_chars(blanks))
    start = end
  }

  lines.push(indent + text[start..])
  lines
}

// Returns the last break that fits on the line, or else the first one.
fn line_end(at: Break, text: Str, columns: Size, indent: Str) -> Size? {
  var end: Size? = none, offset = 0
  for grapheme in unicode.graphemes(text) {
    offset += grapheme.size
    if offset == text.size or not at.is_between(text[..offset], text[offset..]) { continue }
    if tui.display_width(indent + text[..offset].trim_end_chars(blanks)) > columns {
      return end else offset
    }

    end = offset
  }

  end
}

test "only a number that's cut is hidden" {
  text = "to 1,200, spread"
  expect [4, 5, 6, 8, 9, 10, 15, 16].map(columns => shortened(text, columns))
    == ["to …", "to #…", "to ##…", "to ####…", "to 1,200…", "to 1,200,…", "to 1,200, spre…", text]
}

test "a number that's cut at its decimal point is hidden too" {
  expect [4, 5, 6, 7].map(columns => shortened("by 1.3 above", columns))
    == ["by …", "by #…", "by ##…", "by 1.3…"]
}

test "a line ends after a phrase if it can, or else after a word, and never in a number" {
  text = "Bike 27.5, Far North: 1,200 · 1 figure"
  expect wrap(text, 38) == [text]
  expect wrap(text, 19) == ["Bike 27.5,", "Far North: 1,200 ·", "1 figure"]
  expect wrap(text, 21, max_count: 2) == ["Bike 27.5, Far North:", "1,200 · 1 figure"]
  expect wrap("Far North East: 1,200", 9) == ["Far North", "East:", "1,200"]
  expect wrap("Frame27.5x1,200", 7) == ["Frame", "27.5x", "1,200"]
  expect wrap("a 1,234,567 b c d e", 5, indent: " ") == [" a", " 1,234,567", " b c d e"]
}

test "no line is spent on blanks" {
  expect wrap("A{"\t".repeat(6)}      z, 1,200", 25) == ["A", "z, 1,200"]
}
