// Reads printed pages as a person would, for the other tests.
import html

// The text of one `section`: its heading, its table's cells, and any heading and paragraphs below.
// The parts of a cell or a paragraph that are in different elements are joined by "|".
pub data Page {
  heading: Text = "",
  rows: List<List<Text>> = [],
  notes_heading: Text? = none,
  notes: List<Text> = [],
}

pub fn read_pages(source: Str) -> List<Page> {
  var pages = List<Page>(), page = Page {}, row = List<Text>(), parts = List<Text>()
  for token in html.tokens(source) {
    match token {
      :text(text) => parts.push(text.trim())
      :start(tag) => if tag.name is "h1" | "h2" | "th" | "td" | "p" { parts.clear() }
      :end("h1") => page.heading = parts.join("|")
      :end("h2") => page.notes_heading = parts.join("|")
      :end("th") | :end("td") => row.push(parts.join("|"))
      :end("p") => if not page.rows.is_empty() { page.notes.push(parts.join("|")) }
      :end("tr") => page.rows.push(replace(edit row, []))
      :end("section") => pages.push(replace(edit page, Page {}))
      else => {}
    }
  }

  pages
}
