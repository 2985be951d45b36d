// Every way in which the page treats the sample's orders unlike a file's.
import unicode
import ./kestrel
import ./orders { Book, Origin }
import ./pairs { Pair }
import ./sample
import ./segments { Segment }
import ./story { Event }

// What's said at the top of the page.
pub fn title(book: Book) -> Text {
  match book.origin {
    :sample => "Kestrel Coffee · {book.lines.size.with_commas()} made-up order lines"
    :file(name) => "{name} · {book.lines.size.with_noun("order line")}"
  }
}

// What's said in the summary and the spreadsheet, if anything.
pub fn report_title(book: Book) -> Text? {
  match book.origin {
    :sample => none
    :file(_) => title(book)
  }
}

// The flags on the timeline.
pub fn events(book: Book) -> List<Event> {
  match book.origin {
    :sample => story.events
    :file(_) => []
  }
}

// The pairs of periods under Compare.
pub fn offered_pairs(book: Book) -> List<Pair> {
  match book.origin {
    :sample => sample.ready_made_pairs()
    :file(_) => pairs.against_a_year_earlier(book.timeline)
  }
}

// The rest is for the address, and links that were already sent rely on it.

// Begins a link, with the file if there is one, and then the base period.
pub fn link_start(book: Book, base: Str) -> Href {
  match book.origin {
    :sample => "?base={base}"
    :file(name) => "?file={name}&base={base}"
  }
}

// Reads a link's file back. If that's missing or empty, the link is about the sample.
pub fn from_link(file: Str) -> Origin {
  if file.is_empty() { :sample } else { :file(file) }
}

// What a region, channel or category is called in a link. It has no underscores, which come between
// names. A file's goes after the name of its list, since two lists may have the same one.
pub fn link_name(book: Book, segment: Segment) -> Text {
  label = segment.label(book.catalog)
  match book.origin {
    :sample => kestrel.link_name(label)
    :file(_) => "{segment.dimension.name}.{label.replace("~", "~0").replace("_", "~1")}"
  }
}

// Names in a link are compared by this. Capitals don't count in a file's, which may be spelled
// another way when it's next opened.
pub fn link_key(book: Book, name: Str) -> Text {
  match book.origin {
    :sample => name
    :file(_) => unicode.name_key(name)
  }
}
