// What the posters and the driver's cards have in common. Each `section` starts a new A4 page.
import markup
import ./line { Station }

const style: Html = embed "print.html"

pub fn document(title: Str, sections: [Html]) -> Text {
  page: Html = """
    <!doctype html>
    <html lang="ja"><head><meta charset="utf-8"><title>{title}</title>
    {style}</head><body>
    {sections}
    </body></html>
    """
  page.into_text()
}

pub fn station_label(station: Station) -> Html {
  romaji = station.romaji else return "{station.name}"
  "{station.name}<small>{romaji}</small>"
}
