// The `bottles` command. It's the only module that reads or writes anything.
import cli
import io
import system
import ./booklet
import ./class_set { SheetCount }
import ./invention { LiquidCount, invent }
import ./key
import ./lookalikes
import ./marking_list
import ./puzzles { Puzzle, Seed }
import ./reactions { Table }
import ./selection
import ./sheet
import ./table_file
import ./wording

// Output goes only by a call that fails if it's lost. cli.read is told not to print the help.
claim never uses Console except [io.with_stdout, cli.read]

// Makes logic puzzles in which mixing results identify bottles that have lost their labels.
type Command =
  | make(Make)  // save a puzzle as puzzle.svg, and its key as key.svg
  | class(Class)  // save a set of puzzles for a whole class, with their answers and keys
  | check(table: cli.FileOrDash)  // say whether a table's liquids can all be told apart
  | invent(Invent)  // print a made-up table, to use or to edit

data Make {
  table: cli.FileOrDash?,  // your reaction table, or leave it out to have one invented
  liquids: LiquidCount?,   // how many liquids to invent (default: 5)
  seed: Seed?,             // a puzzle's number, to make that puzzle again
  out: cli.File,           // the folder to save in
} where table is none or liquids is none, "give a TABLE or --liquids, but not both"

data Class {
  table: cli.FileOrDash?,  // your reaction table, or leave it out to have one invented
  sheets: SheetCount,      // how many sheets to make
  liquids: LiquidCount?,   // how many liquids to invent (default: 5)
  seed: Seed?,             // the first puzzle's number, to make a set again
  out: cli.File,           // the folder to save in
} where table is none or liquids is none, "give a TABLE or --liquids, but not both"

data Invent {
  liquids: LiquidCount = usual_count,  // how many liquids
  seed: Seed?,                         // a number that gives the same table each time
}

const usual_count = 5

Command is cli.Cli

Make is cli.Cli {
  table as "TABLE", liquids as "-n --liquids", seed as "-s --seed", out as "-o --out FOLDER"
}

Class is cli.Cli {
  table as "TABLE", liquids as "-n --liquids", seed as "-s --seed", out as "-o --out FOLDER"
}

Invent is cli.Cli { liquids as "-n --liquids", seed as "-s --seed" }

// It's printed on the pages, so it's kept short.
fn fresh_seed() -> Seed { Random.below(1_000_000) }

fn print(line: Str) { io.with_stdout(add => add("{line}\n")) }

fn read_table(file: cli.FileOrDash) -> Table {
  bytes = io.reader_or_stdin(file.path()).read_all()
  text = bytes.utf8() else fail table_file.Mistakes { messages: ["save the table as UTF-8 text"] }
  table_file.parse(text)
}

fn read_or_invent(table: cli.FileOrDash?, liquids: LiquidCount?, seed: Seed) -> Table {
  match table {
    some(file) => read_table(file)
    none => invent(liquids else usual_count, seed)
  }
}

fn check_table(table: Table) {
  lookalikes.refuse_any(table)
  print("All {table.size()} liquids can be told apart.")
}

fn key_page_name(number: Int) -> Text {
  if number == 1 { "key.svg" } else { "key-page-{number}.svg" }
}

// Only a name that a longer key would have been given counts, so key-page-03.svg doesn't.
fn is_leftover(name: Str, page_count: Int) -> Bool {
  name.trim_prefix("key-page-").trim_suffix(".svg").to_int() is some(number)
    and number > page_count
    and name == key_page_name(number)
}

// A name that's filled in like this is refused if it's a link, which would lead to some other file.
fn save_page(folder: Path, name: Str, page: Str) { io.save("{folder}/{name}", page) }

// Two runs at once would mix their pages, so they take turns if the disk has locks.
fn wait_for_turn(folder: Path) -> io.Lock? {
  io.lock("{folder}/") catch io.Error { reason: :unsupported, .. } { none }
}

fn warn_if_hard(made: [Puzzle]) {
  if made.any(puzzle => selection.method_for(puzzle.table, puzzle.tubes) is :trial) {
    print("This table makes a hard puzzle, which needs some trial and error.")
  }
}

// The sheet goes last, so that a failure can't leave a new sheet beside the wrong key.
fn save_pages(folder: Path, sheet_page: Str, key_pages: [Text]) {
  io.make_folders(folder)
  _lock = wait_for_turn(folder)
  for index, page in key_pages { save_page(folder, key_page_name(index + 1), page) }
  for entry in io.list(folder) {
    if is_leftover(entry.name, key_pages.size) and entry.stat.kind is not :folder {
      io.remove("{folder}/{entry.name}")
    }
  }

  save_page(folder, "puzzle.svg", sheet_page)
}

fn make_puzzle(options: Make) {
  seed = options.seed else fresh_seed()
  table = read_or_invent(options.table, options.liquids, seed)
  puzzle = puzzles.make(table, seed)
  sheet_page = sheet.draw(puzzle.table, puzzle.tubes, seed).xml()
  key_pages = key.draw(puzzle).map(page => page.xml())

  save_pages(options.out.path(), sheet_page, key_pages)

  print("Puzzle {seed} has {puzzle.table.size()} bottles and {puzzle.tubes.size} tubes.")
  warn_if_hard([puzzle])

  key_names = List.filled_by(key_pages.size, index => key_page_name(index + 1))
  print("Saved {wording.listed(["puzzle.svg"] + key_names)} in {options.out.text()}")
}

// The sheets go last, so that a failure can't leave new sheets beside the wrong answers.
fn save_set(folder: Path, sheets: Str, answers: Str, keys: Str) {
  io.make_folders(folder)
  _lock = wait_for_turn(folder)
  save_page(folder, "keys.html", keys)
  save_page(folder, "answers.html", answers)
  save_page(folder, "sheets.html", sheets)
}

fn make_set(options: Class) {
  seed = options.seed else fresh_seed()
  table = read_or_invent(options.table, options.liquids, seed)
  set = class_set.make(table, seed, options.sheets)
  sheets = booklet.bind(
    "The Unlabeled Bottles",
    set.map(puzzle => sheet.draw(table, puzzle.tubes, puzzle.seed)),
  )
  answers = booklet.bind(marking_list.title, marking_list.draw(table, set))
  keys = booklet.bind("The Unlabeled Bottles: Keys", set.flat_map(puzzle => key.draw(puzzle)))

  save_set(options.out.path(), sheets, answers, keys)

  numbers = wording.listed(set.map(puzzle => "{puzzle.seed}"))
  print("Made {set.size} sheets of {table.size()} bottles: puzzles {numbers}.")

  // An answer is only repeated once the set has all that there are.
  answer_count = Set.of(set.map(puzzle => puzzle.answer)).size
  if answer_count < set.size {
    print("{table.size()} liquids allow only {answer_count} answers, so some are repeated.")
  }

  warn_if_hard(set)
  if table.has_unsafe_pairs() { print(wording.bottles_warning) }
  print("Saved sheets.html, answers.html and keys.html in {options.out.text()}")
}

fn print_invented(options: Invent) {
  seed = options.seed else fresh_seed()
  text = table_file.format(invent(options.liquids, seed))
  io.with_stdout(add => add("# Invented from seed {seed}. This isn't real chemistry.\n{text}"))
}

fn run() {
  command = cli.read<Command>("bottles", prints_help: false) catch e {
    if e.reason is not :help { fail e }
    for line in e.help { print(line) }
    return
  }

  match command {
    :make(options) => make_puzzle(options)
    :class(options) => make_set(options)
    :check(file) => check_table(read_table(file))
    :invent(options) => print_invented(options)
  }
}

fn describe_lookalikes(found: lookalikes.Found) -> List<Text> {
  var lines = found.groups.map(names => "no available test can tell {wording.listed(names)} apart")
  if not found.worth_testing.is_empty() {
    lines.push("it may help to test {found.worth_testing.join(", ")}")
  }

  lines.push("leave some of those out, or add a liquid that reacts differently with them")
  if not found.unsafe_to_test.is_empty() {
    pairs = wording.listed(found.unsafe_to_test, "or")
    lines.push("do not mix {pairs}, which you marked unsafe, but look up what would be seen")
  }

  lines
}

fn report(exit_code: u8, messages: [Text]) -> u8 {
  for message in messages {
    _ = io.report(exit_code, "bottles: {system.unquoted_line(message)}")
  }

  exit_code
}

fn main() -> u8 {
  run() catch e {
    return match e {
      cli.Error(error) => report(2, ["{error} (see --help)"])
      lookalikes.Found(found) => report(1, describe_lookalikes(found))
      table_file.Mistakes(mistakes) => report(2, mistakes.messages)
      io.Error(error) => report(2, ["{error}"])
    }
  }

  0
}
