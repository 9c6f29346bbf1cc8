import ./reading

test "a tube is painted only in a color that its caption names" (color: Color?, effect: Effect) {
  look = Look { color, effects: [effect] }
  picture = each(large_tube(look), small_tube(look))
  expect picture.svg.text().count("rgb(") == if color is none { 0 } else { 1 }
  if color is some(painted) { expect picture.svg.text().contains(painted.hue.name) }
}

test "each color and each effect has a picture of its own" {
  var all: List<Look> = [Look {}]
  for hue in looks.Hue.all { all.push(Look { color: Color { hue } }) }
  for effect in Effect.all { all.push(Look { effects: [effect] }) }
  expect Set.of(all.map(look => tube(look).svg.xml())).size == all.size
}

// The red, green and blue of the liquid in a picture.
fn paint_in(picture: Block) -> List<Int> {
  after = copy picture.svg.text().cut_text("rgb(").1 else panic("the liquid is painted")
  after.cut(')').0.split(',').map(digits => reading.number(digits.trim()))
}

// What a person would call a paint, from where it lies on the color wheel.
fn name_of(paint: [Int]) -> looks.Hue {
  [red, green, blue] = paint else panic("a paint has three channels")
  brightest = max(red, max(green, blue))
  spread = brightest - min(red, min(green, blue))
  if spread < 20 {
    return if brightest < 70 { :black } else if brightest < 220 { :gray } else { :white }
  }

  degrees = if brightest == red {
    60 * (green - blue) / spread
  } else if brightest == green {
    120 + 60 * (blue - red) / spread
  } else {
    240 + 60 * (red - green) / spread
  }

  match degrees.floor_mod(360) {
    15..=44 => if brightest < 180 { :brown } else { :orange }
    45..=74 => :yellow
    75..=159 => :green
    160..=194 => :turquoise
    195..=254 => :blue
    255..=299 => :purple
    300..=344 => :pink
    else => :red
  }
}

test "a tube is painted in the color that its caption names" {
  hue = each(looks.Hue.all)
  look = looks.parse(hue.name)
  picture = each(large_tube(look), small_tube(look))
  expect reading.read(picture.svg.text()).words() == hue.name
  expect name_of(paint_in(picture)) == hue
}

test "pale is lighter and dark is darker, and neither changes the hue" {
  hue = each(looks.Hue.all)
  [pale, plain, dark] = ["pale", "", "dark"].map(shade => {
    paint_in(large_tube(looks.parse("{shade} {hue.name}")))
  }) else panic("there are three")

  for channel in 0..3 {
    expect dark[channel] < plain[channel] < pale[channel] <= 255
    next = (channel + 1) % 3
    for paint in [pale, dark] {
      expect (paint[channel] - paint[next]).sign() == (plain[channel] - plain[next]).sign()
    }
  }
}

test "an effect is drawn in grays, since its caption names no color" {
  svg = large_tube(Look { effects: [each(Effect.all)] }).svg.xml()
  for after in svg.split('#').list()[1..] {
    code = after.cut('\'').0
    expect code == code[..code.size / 3].repeat(3)
  }
}

fn effects_page() -> Text {
  tubes = Effect.all.map(effect => large_tube(Look { effects: [effect] }))
  layout.page("Effects", layout.shelves(tubes, layout.page_width, 30)).xml()
}

// Only an eye can say that foam looks like foam. If you redraw an effect, save `effects_page()` as
// this file, and look at it.
const approved_effects: Str = embed "golden/effects.svg"

test "each effect has the picture that was looked at and approved" {
  expect effects_page() == approved_effects
}

test "a tube with several effects shows them all" (color: Color?, effects: List<Effect>) {
  svg = large_tube(Look { color, effects }).svg.xml()
  for effect in Effect.all {
    expect svg.contains(picture_of(effect).xml()) == effects.has(effect)
  }
}
