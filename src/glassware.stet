// Pictures of test tubes and bottles. This is the only module that paints in color, and it only
// gives out a tube together with its caption, so a color is always named in words.
import markup
import ./layout { Block }
import ./looks { Color, Effect, Look }

pub fn large_tube(look: Look) -> Block {
  layout.column([tube(look), layout.paragraph(look.caption(), :body, 90, :center)], 2, :center)
}

pub fn small_tube(look: Look) -> Block {
  var caption = layout.paragraph(look.caption(), :small, 60)
  caption.width = max(caption.width, 60)  // So that the tubes in a table's column line up.
  layout.row([tube(look).scaled(36), caption], 2, :center)
}

// The liquid fills x from 14 to 46, and y from 40 to 106.
fn tube(look: Look) -> Block {
  var svg: Html = ""
  svg.add(if look.color is some(color) { colored_liquid(color) } else { clear_liquid })
  for effect in look.effects { svg.add(picture_of(effect)) }
  svg.add(glass)
  Block {
    width: 60,
    height: 110,
    svg: "<g fill='none' stroke='#333' stroke-linecap='round' stroke-linejoin='round'>{svg}</g>",
  }
}

const glass: Html = """
  <path d='M14 8V90a16 16 0 0 0 32 0V8' stroke-width='2'/>
  <rect x='10' y='3' width='40' height='5' rx='2.5' fill='#fff' stroke-width='2'/>
  """
const clear_liquid: Html = "<path d='M14 40H46M19 45h9m5 0h8M24 49h11' stroke='#888'/>"

fn colored_liquid(color: Color) -> Html {
  (red, green, blue) = color.hue.rgb
  (r, g, b) = (shaded(red, color.shade), shaded(green, color.shade), shaded(blue, color.shade))
  "<path d='M14 40V90a16 16 0 0 0 32 0V40Z' style='fill: rgb({r}, {g}, {b})'/>"
}

fn shaded(channel: Int, shade: looks.Shade) -> Int {
  match shade {
    :pale => (channel + 255) / 2
    :plain => channel
    :dark => channel * 3 / 5
  }
}

// Each is in black, white and gray, and has its own shape, so it survives a photocopier.
fn picture_of(effect: Effect) -> Html {
  match effect {
    :colorless => "<path d='M22 78l14-18M25 84l9-12' stroke='#aaa'/>"
    :cloudy => """
      <path d='M19 46h24M21 53h20M19 60h24M21 67h20M19 74h24M21 81h20M19 88h24M24 95h14'
        stroke='#aaa' stroke-width='3.5' stroke-dasharray='0 5.5'/>
      """
    :bubbles => circles([
      (23, 92, 2),
      (35, 86, 3),
      (24, 75, 4),
      (38, 66, 3),
      (26, 56, 4),
      (37, 46, 4),
      (24, 31, 3),
      (35, 20, 2),
    ])
    :foam => circles([
      (26, 20, 5),
      (35, 21, 5),
      (21, 28, 6),
      (39, 29, 6),
      (30, 28, 6),
      (20, 37, 5),
      (40, 37, 5),
      (30, 37, 6),
    ])
    :clumps => """
      <path fill='#eee' d='M19 58q0-6 6-5q6-2 6 4q2 6-5 6q-7 2-7-5ZM30 73q0-6 6-5q7 0 5 6q0 6-6 4q-6 1-5-5Z
        M20 88q0-7 7-5q7-2 7 4q2 7-6 7q-8 1-8-6Z'/>
      """
    :sediment => """
      <path d='M14 88q8-6 16-2t16 0' stroke-width='2'/>
      <path d='M20 92h22M23 96h16M26 101h10' stroke-width='2' stroke-dasharray='0 5'/>
      """
    :crystals =>
      "<path d='M23 79l5 8l-5 8l-5-8ZM36 72l6 10l-6 10l-6-10ZM31 91l4 6l-4 6l-4-6Z' fill='#fff'/>"
    :layers => "<path d='M14 53l13-13M14 66l26-26M27 66l19-19M40 66l6-6'/><path d='M14 66H46' stroke-width='2'/>"
    :gel => """
      <path d='M18 62q6-7 12 0t12 0M18 76q6-7 12 0t12 0M18 90q6-7 12 0t12 0' stroke-width='4'/>
      <path d='M18 62q6-7 12 0t12 0M18 76q6-7 12 0t12 0M18 90q6-7 12 0t12 0' stroke='#fff' stroke-width='2'/>
      """
    :glows => "<path d='M9 56l-7-5M9 73H1M9 90l-7 5M51 56l7-5M51 73h8M51 90l7 5' stroke-width='2'/>"
    :warm => "<path d='M6 44q-5-6 0-12t0-12M54 44q-5-6 0-12t0-12' stroke-width='2'/>"
    :cold => "<path d='M30 14V34M21 19l18 10M21 29l18-10' stroke-width='2'/>"
  }
}

// Each is given as x, y and radius.
fn circles(places: [(Int, Int, Int)]) -> Html {
  var svg: Html = ""
  for (x, y, radius) in places {
    svg.add("<circle cx='{x}' cy='{y}' r='{radius}' fill='#fff'/>")
  }

  svg
}

// Every bottle is opaque, and the same but for its letter, so that it gives nothing away.
pub fn bottle(letter: Str) -> Block {
  svg: Html = """
    <g stroke='#333' stroke-width='2' stroke-linejoin='round'>
    <path d='M19 10v8q-15 3-15 15v27q0 5 5 5h34q5 0 5-5V33q0-12-15-15v-8Z' fill='#e4e4e4'/>
    <rect x='16' y='1' width='20' height='9' rx='2' fill='#777'/></g>
    <text x='26' y='52' font-size='22' font-weight='700' text-anchor='middle'>{letter}</text>
    """
  Block { width: 52, height: 66, svg }
}
