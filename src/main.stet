// The `bottles` command. Only this module and `saving` read or write anything.
import cli
import io
import system
import ./booklet
import ./class_set { SheetCount }
import ./invention { LiquidCount, invent }
import ./key
import ./lookalikes
import ./marking_list
import ./puzzles { Puzzle, Seed }
import ./reactions { Table }
import ./saving
import ./selection
import ./sheet
import ./table_file
import ./wording

// Output goes only by a call that fails if it's lost. cli.read is told not to print the help.
claim never uses Console except [io.with_stdout, cli.read]

// Makes logic puzzles in which mixing results identify bottles that have lost their labels.
type Command =
  | make(Make)  // save a puzzle as puzzle.svg, and its key as key.svg
  | class(Class)  // save a set of puzzles for a whole class, with their answers and keys
  | check(table: cli.FileOrDash)  // say whether a table's liquids can all be told apart
  | invent(Invent)  // print a made-up table, to use or to edit

data Make {
  table: cli.FileOrDash?,  // your reaction table, or leave it out to have one invented
  liquids: LiquidCount?,   // how many liquids to invent (default: 5)
  seed: Seed?,             // a puzzle's number, to make that puzzle again
  out: cli.File,           // the folder to save in
} where table is none or liquids is none, "give a TABLE or --liquids, but not both"

data Class {
  table: cli.FileOrDash?,  // your reaction table, or leave it out to have one invented
  sheets: SheetCount,      // how many sheets to make
  liquids: LiquidCount?,   // how many liquids to invent (default: 5)
  seed: Seed?,             // the first puzzle's number, to make a set again
  out: cli.File,           // the folder to save in
} where table is none or liquids is none, "give a TABLE or --liquids, but not both"

data Invent {
  liquids: LiquidCount = usual_count,  // how many liquids
  seed: Seed?,                         // a number that gives the same table each time
}

const usual_count = 5

Command is cli.Cli

Make is cli.Cli {
  table as "TABLE", liquids as "-n --liquids", seed as "-s --seed", out as "-o --out FOLDER"
}

Class is cli.Cli {
  table as "TABLE", liquids as "-n --liquids", seed as "-s --seed", out as "-o --out FOLDER"
}

Invent is cli.Cli { liquids as "-n --liquids", seed as "-s --seed" }

// It's printed on the pages, so it's kept short.
fn fresh_seed() -> Seed { Random.below(1_000_000) }

fn print(line: Str) { io.with_stdout(add => add("{line}\n")) }

fn read_table(file: cli.FileOrDash) -> Table {
  bytes = io.reader_or_stdin(file.path()).read_all()
  text = bytes.utf8() else fail table_file.Mistakes { messages: ["save the table as UTF-8 text"] }
  table_file.parse(text)
}

fn read_or_invent(table: cli.FileOrDash?, liquids: LiquidCount?, seed: Seed) -> Table {
  match table {
    some(file) => read_table(file)
    none => invent(liquids else usual_count, seed)
  }
}

fn check_table(table: Table) {
  lookalikes.refuse_any(table)
  print("All {table.size()} liquids can be told apart.")
}

fn say_if_hard(made: [Puzzle]) {
  if made.any(puzzle => selection.method_for(puzzle.table, puzzle.tubes) is :trial) {
    print("This table makes a hard puzzle, which needs some trial and error.")
  }
}

fn print_saved(names: [Text], folder: cli.File) {
  print("Saved {wording.listed(names)} in {folder.text()}")
}

fn make_puzzle(options: Make) {
  seed = options.seed else fresh_seed()
  table = read_or_invent(options.table, options.liquids, seed)
  puzzle = puzzles.make(table, seed)
  sheet_page = sheet.draw(puzzle.table, puzzle.tubes, seed).xml()
  key_pages = key.draw(puzzle).map(page => page.xml())

  names = saving.save_puzzle(options.out.path(), sheet_page, key_pages)

  print("Puzzle {seed} has {puzzle.table.size()} bottles and {puzzle.tubes.size} tubes.")
  say_if_hard([puzzle])
  print_saved(names, options.out)
}

fn make_set(options: Class) {
  seed = options.seed else fresh_seed()
  table = read_or_invent(options.table, options.liquids, seed)
  set = class_set.make(table, seed, options.sheets)
  sheets =
    booklet.bind(sheet.title, set.map(puzzle => sheet.draw(table, puzzle.tubes, puzzle.seed)))
  answers = booklet.bind(marking_list.title, marking_list.draw(table, set))
  keys = booklet.bind(key.booklet_title, set.flat_map(puzzle => key.draw(puzzle)))

  names = saving.save_set(options.out.path(), sheets, answers, keys)

  numbers = wording.listed(set.map(puzzle => "{puzzle.seed}"))
  print("Made {set.size} sheets of {table.size()} bottles: puzzles {numbers}.")

  // An answer is only repeated once the set has all that there are.
  answer_count = Set.of(set.map(puzzle => puzzle.answer)).size
  if answer_count < set.size {
    print("{table.size()} liquids allow only {answer_count} answers, so some are repeated.")
  }

  say_if_hard(set)
  if table.has_unsafe_pairs() { print(wording.own_bottles_warning) }
  print_saved(names, options.out)
}

fn print_invented(options: Invent) {
  seed = options.seed else fresh_seed()
  text = table_file.format(invent(options.liquids, seed))
  io.with_stdout(add => add("# Invented from seed {seed}. This isn't real chemistry.\n{text}"))
}

fn run() {
  command = cli.read<Command>("bottles", prints_help: false) catch e {
    if e.reason is not :help { fail e }
    for line in e.help { print(line) }
    return
  }

  match command {
    :make(options) => make_puzzle(options)
    :class(options) => make_set(options)
    :check(file) => check_table(read_table(file))
    :invent(options) => print_invented(options)
  }
}

fn report(exit_code: u8, messages: [Text]) -> u8 {
  for message in messages {
    _ = io.report(exit_code, "bottles: {system.unquoted_line(message)}")
  }

  exit_code
}

fn main() -> u8 {
  run() catch e {
    return match e {
      cli.Error(error) => report(2, ["{error} (see --help)"])
      lookalikes.Found(found) => report(1, found.messages())
      table_file.Mistakes(mistakes) => report(2, mistakes.messages)
      io.Error(error) => report(2, ["{error}"])
    }
  }

  0
}
