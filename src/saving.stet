// Saves a puzzle or a set in the teacher's folder, without harming her other files.
import io

const sheet_name = "puzzle.svg"
const sheets_name = "sheets.html"
const answers_name = "answers.html"
const keys_name = "keys.html"

// Returns the files' names, with the pupils' first.
pub fn save_puzzle(folder: Path, sheet: Str, key_pages: [Text]) -> List<Text> {
  key_names = List.filled_by(key_pages.size, index => key_page_name(index + 1))
  save_handout_last(folder, sheet_name, sheet, () => {
    for index, page in key_pages { save_file(folder, key_names[index], page) }
    remove_leftovers(folder, key_pages.size)
  })

  [sheet_name] + key_names
}

// Returns the files' names, with the pupils' first.
pub fn save_set(folder: Path, sheets: Str, answers: Str, keys: Str) -> List<Text> {
  save_handout_last(folder, sheets_name, sheets, () => {
    save_file(folder, keys_name, keys)
    save_file(folder, answers_name, answers)
  })

  [sheets_name, answers_name, keys_name]
}

// The pupils' file goes last, so that a failure can't leave a new sheet beside the wrong answers.
fn save_handout_last(
  folder: Path,
  name: Str,
  handout: Str,
  save_teachers_files: fn() fails io.Error,
) {
  io.make_folders(folder)
  _lock = wait_for_turn(folder)
  save_teachers_files()
  save_file(folder, name, handout)
}

// Two runs at once would mix their files, so they take turns if the disk has locks.
fn wait_for_turn(folder: Path) -> io.Lock? {
  io.lock("{folder}/") catch io.Error { reason: :unsupported, .. } { none }
}

// A name that's filled in like this is refused if it's a link, which would lead to some other file.
fn save_file(folder: Path, name: Str, contents: Str) { io.save("{folder}/{name}", contents) }

fn key_page_name(number: Int) -> Text {
  if number == 1 { "key.svg" } else { "key-page-{number}.svg" }
}

fn remove_leftovers(folder: Path, page_count: Int) {
  for entry in io.list(folder) {
    if is_leftover(entry.name, page_count) and entry.stat.kind is not :folder {
      io.remove("{folder}/{entry.name}")
    }
  }
}

// Only a name that a longer key would have been given counts, so key-page-03.svg doesn't.
fn is_leftover(name: Str, page_count: Int) -> Bool {
  name.trim_prefix("key-page-").trim_suffix(".svg").to_int() is some(number)
    and number > page_count
    and name == key_page_name(number)
}
