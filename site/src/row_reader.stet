// Splits CSV text into rows, and numbers them as a spreadsheet does, even past a damaged one.
import csv

const padding = ascii_set(" \t")
const cell_ends = ascii_set(",\n")

// `number` is that of the row that was last read. A line break in a cell doesn't begin another.
pub unique type RowReader { rest: [u8], lines: csv.LineReader, pub readonly number: Int = 0 }

pub fn RowReader.new(text: [u8]) -> RowReader { RowReader { rest: text, lines: reader_for(text) } }

pub fn RowReader.cells(self) -> [Text] { @lines.row }

// Reads a row, or a blank line, which gives :need_input. Gives none at the end of the text.
pub fn RowReader.next(edit self) -> csv.LineResult? {
  if @rest.is_empty() { return none }
  var found = csv.LineResult.need_input, size = 0
  loop {
    line = first_line(@rest[size..])
    size += line.size
    found = if line.is_empty() { @lines.end() } else { @lines.add_line(line) }
    if found is not :need_input or not @lines.is_mid_row() { break }
  }

  // The line reader may have stopped short of a damaged row's end, or run past it.
  if found is :invalid(_) {
    (@lines, size) = (reader_for(@rest), damaged_row_size(@rest))
  }

  @rest = @rest[size..]
  @number += 1
  found
}

// This gives up on a row at its first stray quote, and no row of the text is too long for it.
fn reader_for(text: [u8]) -> csv.LineReader {
  var reader = csv.line_reader(',')
  (reader.reread_after_error, reader.max_row_bytes) = (true, text.size + 1)
  reader
}

fn first_line(text: [u8]) -> [u8] { text[..(text.find('\n') else text.size - 1) + 1] }

// As in a spreadsheet, only a quote that begins a cell can hold commas and line breaks. One that's
// never closed ends the row with its own line.
fn damaged_row_size(text: [u8]) -> Size {
  var at = 0
  loop {
    at = text.skip(at, padding)
    if text.get(at) == '"' { at = closing_quote(text, at) else break }
    at += text[at..].find_in(cell_ends) else break
    if text[at] == '\n' { break }
    at += 1
  }

  at + first_line(text[at..]).size
}

fn closing_quote(text: [u8], opening: Size) -> Size? {
  var at = opening
  loop {
    at += 1 + try text[at + 1..].find('"')
    if text.get(at + 1) != '"' { break }
    at += 1
  }

  if text[at + 1..] is [] | [',' | '\r' | '\n', ..] { return at }

  // If it has text after it, on a later line that's sound by itself, it opens a cell of that line.
  line_break = text[opening..at].find_last('\n') else return at
  line = first_line(text[opening + line_break + 1..])
  var reader = reader_for(line)
  if reader.add_line(line) is :invalid(_) { at } else { none }
}
