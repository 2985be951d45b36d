// Splits CSV text into rows, and numbers them as a spreadsheet does, even past a damaged one.
import csv
import ./refusal { Fault }

const padding = ascii_set(" \t")
const cell_ends = ascii_set(",\n")

// `number` is that of the row that was last read. A line break in a cell doesn't begin another.
pub unique type RowReader { rest: [u8], lines: csv.LineReader, pub readonly number: Int = 0 }

pub fn RowReader.new(text: [u8]) -> RowReader { RowReader { rest: text, lines: reader_for(text) } }

pub fn RowReader.cells(self) -> [Text] { @lines.row }

// After a :row, `cells` gives what's in it. A blank line has a number too.
pub type Found = row | blank_line | damaged(Fault)

// Gives none at the end of the text.
pub fn RowReader.next(edit self) -> Found? {
  if @rest.is_empty() { return none }
  var outcome = csv.LineResult.need_input, size = 0
  loop {
    line = first_line(@rest[size..])
    size += line.size
    outcome = if line.is_empty() { @lines.end() } else { @lines.add_line(line) }
    if outcome is not :need_input or not @lines.is_mid_row() { break }
  }

  // The line reader may have stopped short of a damaged row's end, or run past it.
  if outcome is :invalid(_) {
    (@lines, size) = (reader_for(@rest), damaged_row_size(@rest))
  }

  @rest = @rest[size..]
  @number += 1
  found_from(outcome)
}

// Between rows, the line reader asks for more only if its line was blank.
table found_from(outcome: csv.LineResult) -> Found {
  :row                      => :row
  :need_input               => :blank_line
  :invalid(:unclosed_quote) => :damaged(:unclosed_quote)
  :invalid(:bare_cr)        => :damaged(:unquoted_line_break)
  :invalid(_)               => :damaged(:stray_quote)
}

// This gives up on a row at its first stray quote, and no row of the text is too long for it.
fn reader_for(text: [u8]) -> csv.LineReader {
  var reader = csv.line_reader(',')
  (reader.reread_after_error, reader.max_row_bytes) = (true, text.size + 1)
  reader
}

fn first_line(text: [u8]) -> [u8] { text[..(text.find('\n') else text.size - 1) + 1] }

// As in a spreadsheet, only a quote that begins a cell can hold commas and line breaks. One that's
// never closed ends the row with its own line.
fn damaged_row_size(text: [u8]) -> Size {
  var at = 0
  loop {
    at = text.skip(at, padding)
    if text.get(at) == '"' { at = closing_quote(text, at) else break }
    at += text[at..].find_in(cell_ends) else break
    if text[at] == '\n' { break }
    at += 1
  }

  at + first_line(text[at..]).size
}

// Finds the quote that closes the one at `opening`, or none if it's never closed.
fn closing_quote(text: [u8], opening: Size) -> Size? {
  // A doubled quote is part of the cell.
  var at = opening
  loop {
    at += 1 + try text[at + 1..].find('"')
    if text.get(at + 1) != '"' { break }
    at += 1
  }

  ends_cell = text[at + 1..] is [] | [',' | '\r' | '\n', ..]
  if not ends_cell and is_on_a_later_sound_line(text, opening, at) { none } else { at }
}

// A quote with text after it may close the cell or open another, and its line tells which. Each of
// these could follow the line `1/2/2026,"Saw,1,1`:
//
//     1/3/2026,"Tea, green",1,1    This is sound by itself, so the saw's quote is never closed.
//     blade" 3,1,1                 This isn't, so it's the rest of the saw's row.
fn is_on_a_later_sound_line(text: [u8], opening: Size, quote: Size) -> Bool {
  line_break = text[opening..quote].find_last('\n') else return false
  line = first_line(text[opening + line_break + 1..])
  var reader = reader_for(line)
  reader.add_line(line) is not :invalid(_)
}
