// The command line, and all reading and writing of files.
import cli
import file_changes { SaveBatch, SaveOptions }
import io
import system
import ./decisions { BadDecision }
import ./directory { Directory }
import ./input { BadInput, Input }
import ./phone { Country }
import ./pooling { Settings }
import ./sharing { Threshold }
import ./sheets

const directory_file = "directory.csv"
const report_file = "loss-report.csv"
const list_file = "duplicates.csv"

// Pools address books into one directory, with three phones, two emails and one address for each
// contact.
data Options {
  files: Files,               // the address books, as vCard or CSV files
  out: cli.File,              // write directory.csv, loss-report.csv and duplicates.csv here
  country: Country?,          // where numbers with no country code are from
  shared_at: Threshold = 3,   // a phone or email is shared once N different names use it
  decisions: List<cli.File>,  // obey the decisions in this CSV file, and in any others
  join_namesakes: Bool,       // also join cards with the same full name and something in common
}

type Files = List<cli.File> where it.size > 0

Options is cli.Cli {
  files as "FILE",
  out as "-o --out FOLDER",
  country as "--country",
  shared_at as "--shared-at N",
  decisions as "--decisions FILE",
  join_namesakes as "--join-namesakes"
}

type InputIsOutput { file: Text }

// Only `save` changes anything on the disk.
claim never uses files except [files.read, save]

fn main() -> u8 {
  // What's saved is what was pooled, in the folder that was checked against the inputs.
  claim before save(pooled, out) {
    any read_and_pool(options) returned found {
      identical(found, pooled) and out == options.out.path()
    }
  }

  // Once the exports are pooled, it only exits with 0 if they were saved.
  claim if result == 0 {
    after read_and_pool(_) returned _ { save returned _ }
  }

  options = cli.read<Options>("contact-slots") catch e { return cli.report(e) }
  pooled = read_and_pool(options) catch e {
    return match e {
      BadInput(bad) => complain(1, "{bad.file}:{bad.damage.line}: {bad.damage.reason.message}")
      BadDecision(bad) => complain(1, "{bad.row.file}:{bad.row.line}: {bad.problem.message()}")
      InputIsOutput(input) => complain(2, "{input.file} is an input, and would be overwritten")
      io.Error(reason) => complain(2, "{reason}")
    }
  }

  save(pooled, options.out.path()) catch e { return complain(3, "couldn't save the output: {e}") }
  Console.print(summary(pooled))
  0
}

fn read_and_pool(options: Options) -> Directory {
  // It gives up unless each input was found not to be one of the three output files.
  claim if succeeds {
    every file in options.files {
      any is_output(path, out) returned false { path == file.path() and out == options.out.path() }
    }
  }

  claim if succeeds {
    every file in options.decisions {
      any is_output(path, out) returned false { path == file.path() and out == options.out.path() }
    }
  }

  // Each address book is pooled, under each file of decisions.
  claim before pooling.pool(exports, _, _) {
    every file in options.files {
      any io.read(path, _) returned contents {
        path == file.path() and exports.any(export => export.contents == contents)
      }
    }
  }

  claim before pooling.pool(_, _, decision_files) {
    every file in options.decisions {
      any io.read(path, _) returned contents {
        path == file.path() and decision_files.any(sheet => sheet.contents == contents)
      }
    }
  }

  // They're pooled as the command line says, so the claims about sharing are about its figure.
  claim before pooling.pool(_, settings, _) {
    settings.shared_at == options.shared_at
      and settings.country == options.country
      and settings.join_namesakes == options.join_namesakes
  }

  exports = read_inputs(options.files, options.out.path())
  decision_files = read_inputs(options.decisions, options.out.path())
  settings = Settings {
    country: options.country,
    shared_at: options.shared_at,
    join_namesakes: options.join_namesakes,
  }

  pooling.pool(exports, settings, decision_files)
}

fn read_inputs(files: [cli.File], out: Path) -> List<Input> {
  var inputs = List<Input>()
  for file in files.sorted_by(file => file.text()) {
    inputs.push(Input { contents: io.read(file.path()), file: file.text() })
    if is_output(file.path(), out) { fail InputIsOutput { file: file.text() } }
  }

  inputs
}

fn is_output(file: Path, out: Path) -> Bool {
  io.is_same_file(file, "{out}/{directory_file}")
    or io.is_same_file(file, "{out}/{report_file}")
    or io.is_same_file(file, "{out}/{list_file}")
}

// The report and the list cite the directory's contacts by number, so all have to be from one run.
// All are written out before any is put in place, and the lock keeps other runs waiting.
fn save(pooled: Directory, out: Path) {
  claim before stage(_, _, name, contents) {
    (name == directory_file and sheets.is_directory_of(contents, pooled.contacts))
      or (name == report_file and sheets.is_report_of(contents, pooled.contacts))
      or (name == list_file
        and contents == sheets.duplicate_list(pooled.duplicates, pooled.contacts))
  }

  claim if succeeds {
    stage(name: directory_file) returned _
      and stage(name: report_file) returned _
      and stage(name: list_file) returned _
  }

  claim never uses files except [
    io.Folder.open_or_create,
    io.Folder.lock,
    file_changes.save_many,
    stage,
  ]

  folder = io.Folder.open_or_create(out)
  _lock = folder.lock()
  file_changes.save_many((edit batch) => {
    stage(edit batch, folder, report_file, sheets.loss_report(pooled.contacts))
    stage(edit batch, folder, list_file, sheets.duplicate_list(pooled.duplicates, pooled.contacts))
    stage(edit batch, folder, directory_file, sheets.directory(pooled.contacts))
  })
}

fn stage(edit batch: SaveBatch, folder: io.Folder, name: Str, contents: [u8]) {
  batch.stage(folder, name, SaveOptions { mode: 0o666 }, add => add(contents))
}

fn summary(pooled: Directory) -> Text {
  cards = pooled.card_count.with_noun("card", "cards")
  contacts = pooled.contacts.size.with_noun("contact", "contacts")
  pushed = pooled.contacts.sum(person => person.overflow.size)
  """
    Pooled {cards} into {contacts}.
    Shared numbers and mailboxes: {pooled.shared_count.with_commas()}
    Phones, emails and addresses pushed into notes: {pushed.with_commas()}
    Likely duplicates to review: {pooled.duplicates.size.with_commas()}
    """
}

fn complain(exit_code: u8, message: Str) -> u8 {
  io.report(exit_code, "contact-slots: {system.unquoted_line(message)}")
}
