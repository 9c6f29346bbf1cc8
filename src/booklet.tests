import ./layout
import ./reading

test "a booklet has each page in order, just as it would be saved by itself" {
  pages = ["thé", "</section><script>", "bell\u{7}"].map(
    name => layout.page("t", layout.line(name, :body))
  )
  file = bind("Pages", pages)
  expect reading.pages_in(file) == pages.map(page => page.xml())
  expect file.starts_with("<!doctype html>\n<meta charset='utf-8'>\n<title>Pages</title>")
}
