// Reads a finished page back, so that tests can check what a person would see.

// The page's lines of text, in order.
pub fn lines_of(svg: Str) -> List<Text> {
  var lines = List<Text>()
  for element in svg.split('<') {
    if element.starts_with("text ") and element.cut('>').1 is some(words) { lines.push(words) }
  }

  lines
}
