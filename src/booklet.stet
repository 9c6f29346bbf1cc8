// Binds SVG pages into one HTML file, which a browser prints with each on its own piece of A4.
import markup

const style: Html = embed "booklet_style.html"

pub fn bind(title: Str, pages: [Html]) -> Text {
  var file: Html = """
    <!doctype html>
    <meta charset='utf-8'>
    <title>{title}</title>
    {style}
    """
  for page in pages { file.add("<section>{page}</section>\n") }

  // A control character in a name is replaced, just as it is when a page is saved by itself.
  file.xml()
}
