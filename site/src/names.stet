// Makes a list of the names in one of a file's columns.
import unicode
import extra/text_order

// `places` says where each cell's name comes in the list.
pub data Names { list: List<Text>, places: List<Size> }

// Names that differ only in capitals are one, spelled as first met. The list is alphabetical.
pub fn Names.new(cells: [Text]) -> Names {
  claim result.places.size == cells.size

  // Most cells repeat an earlier one, so each spelling's key is worked out just once.
  var keys = Map<Text, Text>(), spellings = Map<Text, Text>()
  for cell in cells {
    if keys.has(cell) { continue }
    keys[cell] = unicode.name_key(cell)
    if not spellings.has(keys[cell]) { spellings[keys[cell]] = cell }
  }

  // Sorting twice settles the order of names that differ only in their accents.
  var ordered = spellings.keys().sorted()
  text_order.sort_by(edit ordered, it => it)
  var places = Map<Text, Size>()
  for place, key in ordered { places[key] = place }
  Names { list: ordered.map(it => spellings[it]), places: cells.map(it => places[keys[it]]) }
}
