// Generated series of runs with one ledger, against a plain model and against the bank's records.
import server/scenarios { CommandResult, write_file }
import ../bank { Bank, Status }
import ../main { all_ids, run_with_ledger, saved_ledger, skipped, with_tool }
import ../samples { Name }
import ./reports {
  contradicted, file_refused, no_answer, not_sent, partly_answered, read_report, sent_again,
  unknown_id,
}
import ./silent_bank { SilentBank }

type FileSize = Int where 1 <= it <= 3

// The whole batch is under this amount limit, so only the count ends a file.
fn run_with_max_count(max_count: FileSize, options: Str = "") -> CommandResult {
  run_with_ledger("--wait 0s {options}", limits: "--max-count {max_count} --max-amount 2000")
}

// A generated list names few of the files, so a bank that takes just those leaves little sent.
fn files_taken(listed: [u8], takes_the_rest: Bool) -> List<u8> {
  List.filled_by(256, number => u8(number)).filter(number => listed.has(number) != takes_the_rest)
}

// A batch over several runs, worked out from the rules in README.md and NOTES.md.
data ModelItem { id: Text, file: Int = 0, state: Text = "unsent" }
data ModelRow { id: Text, status: Text, file: Int? }

data Model {
  items: List<ModelItem>,
  submitted: List<(Int, List<Text>)> = [],
  to_check: List<Text> = [],
}

fn Model.is_partly_answered(self, file: Int) -> Bool {
  @items.any(item => item.file == file and item.state is "accepted" | "rejected")
}

fn Model.is_in_doubt(self, item: ModelItem) -> Bool {
  @files_of(item.id).any(file => @is_partly_answered(file))
}

fn Model.files_of(self, id: Str) -> List<Int> {
  @submitted.filter(((_, ids)) => ids.has(id)).map(((file, _)) => file)
}

fn Model.is_about_earlier_file(self, row: ModelRow) -> Bool {
  files = @files_of(row.id)
  row.status == "refused"
    and not files.is_empty()
    and (row.file else files[0]) < files[files.size - 1]
}

fn Model.answer(edit self, id: Str, status: Str) {
  at = @items.find_where(item => item.id == id) else {
    @to_check.push_unique("{id} {unknown_id}")
    return
  }

  was = copy @items[at].state
  if status == "refused" {
    if was == "sent" { @items[at].state = "unsent" }
    if was is "accepted" | "rejected" { @to_check.push_unique("{id} {not_sent}") }

    return
  }

  if was == "unsent" { @to_check.push_unique("{id} {not_sent}") }

  if was is "accepted" | "rejected" and was != status {
    @to_check.push_unique("{id} {contradicted}")
  }

  if was != "accepted" { @items[at].state = status }
  file = @items[at].file
  for other in @items {
    if other.file > file and @files_of(other.id).has(file) {
      @to_check.push_unique("{other.id} {sent_again}")
    }
  }
}

fn Model.send(edit self, max_count: Size, takes: [u8]) {
  to_send = @items.filter(item => item.state == "unsent" and not @is_in_doubt(item))
  for piece in to_send.chunks(max_count) {
    file = @submitted.size + 1
    ids = piece.map(item => item.id)
    @submitted.push((file, ids))
    state = if takes.any(number => number == file) { "sent" } else { "unsent" }
    for edit item in @items {
      if ids.has(item.id) { item = ModelItem { id: item.id, file, state } }
    }
  }
}

fn Model.to_resend(self) -> List<(Text, Text)> {
  @items.filter(item => item.state is "sent" | "unsent").map(item => {
    why = if item.state == "sent" {
      no_answer
    } else if @is_in_doubt(item) {
      partly_answered
    } else {
      file_refused
    }

    (copy item.id, copy why)
  })
}

type FileCell = blank | latest | lower

fn Model.row(self, name: Name, status: Status, cell: FileCell) -> ModelRow {
  latest = @files_of(name.name).last() else 1
  file: Int? = match cell {
    :blank => none
    :latest => latest
    :lower => max(latest - 1, 1)
  }

  ModelRow { id: name.name, status: status.name, file }
}

data LaterRun {
  answers: List<(Name, Status, FileCell)>,
  reuses_first_answers: Bool,  // in place of its own
  resend: Bool,
  max_count: FileSize,
}

type LaterRuns = List<LaterRun> where it.size <= 5

test "over any series of runs, the files and the reports agree with a plain model" (
  runs: LaterRuns,
  listed: List<u8>,
  takes_the_rest: Bool,
) with scenarios, Bank = SilentBank { takes: files_taken(listed, takes_the_rest) } {
  takes = files_taken(listed, takes_the_rest)
  with_tool(:from_test, () => {
    var model = Model { items: all_ids.map(id => ModelItem { id }) }
    model.send(2, takes)
    _ = run_with_max_count(2)
    var first_rows: List<ModelRow>? = none
    for run in runs {
      own_rows = run.answers.map(((name, status, cell)) => model.row(name, status, cell))
      if first_rows is none { first_rows = own_rows }
      rows = if run.reuses_first_answers and first_rows is some(first) { first } else { own_rows }
      var answers = "id,status,file\n"
      for row in rows {
        answers.add("{row.id},{row.status},{row.file.map(file => "{file}") else ""}\n")
        if not model.is_about_earlier_file(row) { model.answer(row.id, row.status) }
      }

      warning = skipped(rows.count(row => model.is_about_earlier_file(row)))
      if run.resend { model.send(run.max_count, takes) }
      write_file("late.csv", answers)
      acks = "--acks late.csv"
      result = run_with_max_count(run.max_count, if run.resend { "{acks} --resend" } else { acks })
      expect Bank.submitted.sorted() == model.submitted
      report = read_report(result.stdout)
      expect report.files == model.items.map(item => item.file)
      expect report.states == model.items.map(item => item.state)
      expect report.to_resend == model.to_resend() and report.to_check == model.to_check
      expect result.exit_code
        == if model.to_resend().is_empty() and model.to_check.is_empty() { 0 } else { 1 }

      expect result.stderr == warning

      // The same answers again change nothing.
      saved = saved_ledger()
      stderr = skipped(rows.count(row => model.is_about_earlier_file(row)))
      expect run_with_max_count(run.max_count, acks) == CommandResult { ..result, stderr }
      expect saved_ledger() == saved
    }
  })
}

// A row that was true when the clerk wrote it down: the bank had refused this file.
data TrueRow { id: Text, file: Int }

data ClerksDay {
  refusals: List<u8>,      // picks among the files so far, which the bank now says it refused
  rows: List<(u8, Bool)>,  // picks among all true rows, and whether to number a first file
  max_count: FileSize,
}

type ClerksDays = List<ClerksDay> where it.size <= 6

fn SilentBank.files_that_carried(self, id: Str) -> List<Int> {
  @submitted.filter(((_, ids)) => ids.has(id)).map(((file, _)) => file)
}

// This knows only what the bank got and what it refused, and nothing of the ledger's rules.
test "whatever old rows the clerk gives, an item is sent again just if its last file was refused" (
  days: ClerksDays,
) with scenarios, Bank = SilentBank { takes: files_taken([], true) } {
  with_tool(:from_test, () => {
    _ = run_with_max_count(2)
    var true_rows = List<TrueRow>()
    for day in days {
      for pick in day.refusals {
        (file, ids) = Bank.submitted[Int(pick) % Bank.submitted.size]
        for id in ids { true_rows.push_unique(TrueRow { id, file }) }
      }

      if true_rows.is_empty() { continue }
      var answers = "id,status,file\n", to_resend = Set<Text>()
      for (pick, is_numbered) in day.rows {
        row = true_rows[Int(pick) % true_rows.size]
        carriers = Bank.files_that_carried(row.id)
        cell = if row.file == carriers.first() and not is_numbered { "" } else { "{row.file}" }
        answers.add("{row.id},refused,{cell}\n")
        if row.file == carriers.last() { to_resend.add(row.id) }
      }

      write_file("late.csv", answers)
      submitted_before = Bank.submitted.size
      expect run_with_max_count(day.max_count, "--acks late.csv --resend").exit_code == 1
      expect Bank.submitted[submitted_before..].flat_map(((_, ids)) => ids).sorted()
        == to_resend.keys().sorted()
    }
  })
}
