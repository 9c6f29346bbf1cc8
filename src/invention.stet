// Makes up a reaction table. The names are plainly fictional, so that nobody takes an invented
// result for real chemistry.
import random
import ./labelings
import ./looks { Color, Effect, Hue, Look }
import ./reactions { Table }
import ./selection

const sources = [
  "dragon", "moon", "goblin", "comet", "troll", "pixie", "wizard", "yeti", "kraken", "phoenix",
  "ghost", "unicorn", "thunder", "sphinx", "mermaid", "elf",
]

const kinds = [
  "tears", "dew", "syrup", "tonic", "tea", "nectar", "brew", "broth", "sap", "juice", "drops",
  "elixir", "cordial", "brine", "soup", "essence",
]

// Two liquids can never be told apart, and there are 16 words of each sort to name them with.
pub type LiquidCount = Int where 3 <= it <= 16

// Returns a table whose puzzles need no trial and error.
pub fn invent(count: LiquidCount, seed: Int) -> Table {
  // A stream of its own keeps the table unrelated to the shuffle that the same seed gives.
  var rng = random.stream(seed, 1)
  firsts = rng.sample(sources, count)
  seconds = rng.sample(kinds, count)
  liquids = List.filled_by(count, index => "{firsts[index]} {seconds[index]}")
  palette = invent_looks(count, edit rng)
  loop {
    seen = Map.of(reactions.pairs(count), pair => (pair, copy palette[rng.below(palette.size)]))
    table = Table(liquids, seen, unsafe_pairs: Set())
    if selection.method_for(table, labelings.every_test(table)) is :deduction { return table }
  }
}

// There are few looks, so that most are shared by several pairs and one tube seldom settles much.
fn invent_looks(count: LiquidCount, edit rng: random.Rng) -> List<Look> {
  hues = rng.sample(Hue.all.filter(hue => hue is not :white | :gray | :black), count / 2 + 1)
  effects = rng.sample(Effect.all.filter(effect => effect is not :colorless), hues.size)
  var palette: List<Look> = [Look {}]
  for index, hue in hues {
    palette.push(Look {
      color: Color { hue },
      effects: if index == 0 { [] } else { [effects[index]] },
    })
  }

  palette
}
