// The command line: reads the files, and prints the page that was asked for.
import cli
import io
import system
import time
import ./absence { MissedDays }
import ./book { Book, read_book }
import ./calendar { Day, UtcOffset }
import ./pages
import ./party { ConfirmDays }
import ./ranch { Ranch }
import ./readings { Animal, LoadOptions, Loader }
import ./report { report_page }
import ./sheet { BadRow }

// Works out which cattle ran together, from the ear tag readers at their water troughs.
// Each FILE is a CSV with the columns time, trough and tag.
data Options {
  book: cli.File?,  // the stock book: a CSV with the columns date, tag, event and new_tag
  to: time.Date?,  // leave out the readings after this day
  gap: Gap = 10m,  // a visit ends when its trough is quiet for longer than this
  confirm_days: ConfirmDays = 3,  // days of evidence that it takes to change a group
  missed_days: MissedDays = 2,  // whole days that an animal has to miss to be overdue
  utc_offset: UtcOffset?,  // the ranch's offset, for times that are written with a zone
  ignore: List<Text>,  // a tag that isn't on an animal
  yard: List<Text>,  // a trough in the yards, where groups don't meet and silence is normal
  command: Command,
}

type Command =
  | report(files: Files)  // sum up the strays, fences, readers and groups
  | groups(files: Files)  // show each group's members and history
  // list every animal that shared a visit with this one
  | companions(tag: Text, files: Files, Period)
  | strays(files: Files)  // list the animals that stopped coming, now and in the past
  | mixing(files: Files)  // list every meeting of two groups, and the signs of a broken fence
  | visits(files: Files, VisitFilter)  // list every visit to a trough, and so every contact

data Period {
  from: time.Date?,  // leave out the visits before this day
}

data VisitFilter {
  from: time.Date?,  // leave out the visits before this day
  tag: Text?,        // list only this animal's visits
}

type Files = List<cli.File> where it.size > 0
type Gap = Duration where it > 0s, "must be more than 0s"

Options is cli.Cli {
  book as "--book FILE",
  to as "--to DATE",
  utc_offset as "--utc-offset OFFSET",
  ignore as "--ignore TAG",
  yard as "--yard TROUGH",
  command as "COMMAND"
}

Period is cli.Cli { from as "--from DATE" }
VisitFilter is cli.Cli { from as "--from DATE", tag as "--tag TAG" }

fn Options.last_day(self) -> Day? { @to.map(date => date.day_number()) }

// Input that can't be used, with the message for the user.
data BadInput { message: Text }

fn read_text(file: cli.File) -> Text {
  io.read_text(file.path()) catch e { fail BadInput { message: "{e}" } }
}

fn bad_row(file: cli.File, row: BadRow) -> BadInput {
  BadInput { message: "{file.text()}, line {row.line}: {row.message}" }
}

fn load_book(file: cli.File) -> Book {
  text = read_text(file)
  read_book(text) catch e { fail bad_row(file, e) }
}

fn read_ranch(files: [cli.File], options: Options) -> Ranch {
  book: Book? = if options.book is some(file) { load_book(file) } else { none }
  var loader = Loader.new(LoadOptions {
    utc_offset: options.utc_offset,
    last_day: options.last_day(),
    ignored_tags: options.ignore,
  })

  for file in files {
    text = read_text(file)
    loader.add_file(text) catch e { fail bad_row(file, e) }
  }

  log = loader.finish()
  if log.readings.is_empty() {
    fail BadInput { message: "there are no tag readings to work from" }
  }

  var ranch = match book {
    some(given) => Ranch.with_book(log, given, options.gap, options.confirm_days)
    none => Ranch(log, options.gap, options.confirm_days)
  }

  ranch.name_yards(options.yard)
  ranch
}

fn animal_for(ranch: Ranch, tag: Str) -> Animal {
  ranch.log.find_animal(tag) else fail BadInput { message: "no reading has the tag {tag}" }
}

fn first_day(ranch: Ranch, from: time.Date?) -> Day {
  day = from.map(date => date.day_number()) else ranch.log.days[0]
  if day > ranch.log.last_day() {
    fail BadInput { message: "--from is after the last reading" }
  }

  day
}

fn page_for(options: Options) -> Text {
  match options.command {
    :report(files) =>
      report_page(read_ranch(files, options), options.missed_days, options.last_day())
    :groups(files) => pages.groups_page(read_ranch(files, options))
    :strays(files) => pages.strays_page(read_ranch(files, options), options.missed_days)
    :mixing(files) => pages.mixing_page(read_ranch(files, options))
    :companions(tag, files, period) => {
      ranch = read_ranch(files, options)
      pages.companions_page(ranch, animal_for(ranch, tag), first_day(ranch, period.from))
    }
    :visits(files, filter) => {
      ranch = read_ranch(files, options)
      animal: Animal? = if filter.tag is some(tag) { animal_for(ranch, tag) } else { none }
      pages.visits_page(ranch, animal, first_day(ranch, filter.from))
    }
  }
}

fn main() -> u8 {
  options = cli.read<Options>("cattle") catch e { return cli.report(e) }
  page = page_for(options) catch e {
    return io.report(2, "cattle: {system.unquoted_line(e.message)}")
  }

  io.with_stdout(print => print(page)) catch e {
    return io.report(3, "cattle: the output is incomplete: {e}")
  }

  0
}
