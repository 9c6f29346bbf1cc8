test "a tube is painted only in a color that its caption names" (color: Color?, effect: Effect) {
  look = Look { color, effects: [effect] }
  picture = each(large_tube(look), small_tube(look))
  expect picture.svg.text().count("rgb(") == if color is none { 0 } else { 1 }
  if color is some(painted) { expect picture.svg.text().contains(painted.hue.name) }
}

test "each color and each effect has a picture of its own" {
  var all: List<Look> = [Look {}]
  for hue in looks.Hue.all { all.push(Look { color: Color { hue } }) }
  for effect in Effect.all { all.push(Look { effects: [effect] }) }
  expect Set.of(all.map(look => tube(look).svg.xml())).size == all.size
}
