// The command line of heapex. Only this module reads or writes files.
import cli
import file_details
import io
import random
import settings
import system
import unix
import ./chains
import ./damage { Damage }
import ./examiner
import ./explanations
import ./findings { address }
import ./format { is_undamaged }
import ./leftovers
import ./places { Offset }
import ./repair { is_kept, repair }
import ./report
import ./sample

// A save only gets past a free hidden name if another save of the same file has just taken it. We
// allow for this many of those.
const max_rival_saves = 64

// Examines damaged heap snapshots, and salvages the blocks that can still be trusted.
type Command =
  | examine(snapshot: cli.File, ExamineOptions)  // report what's sound and what's damaged
  | sample(SampleOptions)                        // make a sample snapshot

data ExamineOptions {
  repair: cli.File?,  // write a repaired copy to this file
  report: cli.File?,  // write the report to this file, and don't print it
  map: Bool,          // list every block and span
  explain: Bool,      // show the pieces and scars of each doubtful span
  at: List<Offset>,   // say what holds this offset, in decimal or 0x hex
  // how many agreeing blocks it takes to regain footing
  min_chain: chains.MinLength = chains.default_min_length,
}

data SampleOptions {
  out: cli.File,         // where to write it
  size: Text = "64K",    // the size of the heap, such as 4096, 64K or 1G
  seed: Int = 1,         // the same seed makes the same sample
  damage: List<Damage>,  // do this to the heap
  times: Times = 1,      // do each kind of damage this many times
}

type Times = Int where it >= 1

Command is cli.Cli

ExamineOptions is cli.Cli {
  repair as "-r --repair FILE",
  report as "--report FILE",
  at as "--at OFFSET",
  min_chain as "--min-chain N"
}

SampleOptions is cli.Cli {
  out as "-o --out FILE", size as "--size BYTES", damage as "-d --damage"
}

// The ways that a run can fail. Each one holds the message for the user.
type Failure = bad_input(Text) | write_failed(Text)

// Returns the exit code, which is 1 if there are findings.
fn examine_snapshot(snapshot: Path, options: ExamineOptions) -> u8 {
  claim never panics

  // The exit code is 0 just if the snapshot is undamaged.
  claim if succeeds {
    last read_snapshot(_, _) returned bytes
      and io.read(snapshot, _) returned bytes
      and (result == 0) == is_undamaged(bytes)
  }

  // Whatever is saved before the report is worded is the copy. It's an undamaged heap, and it's
  // identical if the snapshot was one already.
  claim before io.save_private(_, saved) {
    if report.write never called {
      is_undamaged(saved)
        and last io.read(_, _) returned bytes
        and if is_undamaged(bytes) { saved == bytes }
    }
  }

  // It follows the examination of that snapshot, with its doubtful spans fenced and off the lists.
  claim before io.save_private(_, saved) {
    if report.write never called {
      last io.read(_, _) returned bytes
        and last examiner.examine(examined, _) returned found
        and examined == bytes
        and found.layout.is_tagged_in(saved)
        and found.layout.is_linked_in(saved)
        and every i in 1..found.layout.span_count() { is_kept(found.layout.span(i), bytes, saved) }
    }
  }

  // The report is on that examination. Its pieces, scars and places are those of the snapshot as it
  // was read, and not as it was repaired.
  claim before report.write(reported, _, explanations_shown, places_shown, _) {
    last io.read(_, _) returned bytes
      and last examiner.examine(examined, min_length) returned found
      and examined == bytes
      and min_length == options.min_chain
      and reported.layout == found.layout
      and places.are_true(places_shown, options.at, bytes, found.layout)
      and if options.explain {
        explanations.are_true(explanations_shown, bytes, found.layout)
      } else {
        explanations_shown.is_empty()
      }
  }

  // A private copy is made if it's asked for, and there's no report until it has been.
  claim if succeeds and options.repair is not none { io.save_private returned _ }
  claim before report.write(_, _, _, _, _) {
    if options.repair is not none { io.save_private returned _ }
  }

  // With --report, the report is saved privately in that file, once it's all worded, and not
  // printed.
  claim if succeeds { report.write returned _ }
  claim if succeeds and options.report is not none {
    after report.write(_, _, _, _, _) returned _ { io.save_private returned _ }
  }

  claim if options.report is not none { io.with_stdout never called }
  claim before io.save_private(path, _) {
    if report.write called {
      report.write returned _ and options.report is some(file) and identical(path, file.path())
    }
  }

  // The report never replaces a copy that's in a regular file.
  claim before io.save_private(path, _) {
    if report.write called and options.repair is some(file) {
      io.is_same_file(file.path(), path) returned false
        or any io.stat(seen) returned stat { identical(seen, path) and stat?.kind != :file }
    }
  }

  // Nothing else is written, and never over the snapshot.
  claim before io.save_private(path, _) { io.is_same_file(snapshot, path) returned false }
  claim never uses files except [find_leftovers, io.is_same_file, io.read, io.save_private, io.stat]

  // Nor is the snapshot cleared away as what an earlier save left.
  claim before io.save_private(path, _) { spare_leftovers(snapshot, path) returned _ }

  // A snapshot that isn't a regular file may have come from any file, so then none is replaced.
  // Only the report may replace one, if it's empty or an earlier report.
  claim before io.save_private(path, _) {
    (report.write called and holds_report(path) returned true) or any io.stat(seen) returned stat {
      (identical(seen, snapshot) and (stat is none or stat?.kind == :file))
        or (identical(seen, path) and stat?.kind != :file)
        or (identical(seen, path) and stat?.size == 0 and report.write called)
    }
  }

  copy_path = options.repair?.path()
  report_path = options.report?.path()

  // We look before a pipe is drained, and again before the report is saved. A name that can't be
  // looked up only fails then, so that the copy is still made.
  spare_all_leftovers(snapshot, copy_path, report_path)
  if report_path is some(path) {
    spare_snapshot(snapshot, path) catch io.Error(_) {}
  }

  var heap = read_snapshot(snapshot, copy_path) catch io.Error(e) { fail Failure.bad_input("{e}") }

  // A pipe's writer may have made a leftover meanwhile, and the report's has to stop the copy too.
  spare_all_leftovers(snapshot, copy_path, report_path)
  examination = examiner.examine(heap, options.min_chain) catch e {
    fail Failure.bad_input("this isn't a heap snapshot: {e.reason}")
  }

  // The repair overwrites the snapshot in memory, so whatever the report needs of it is read now.
  explained = if options.explain { explanations.explain(heap, examination.layout) } else { Map() }
  located = places.locate(heap, examination.layout, options.at)
  is_snapshot_a_report = heap.starts_with(report.opening)

  // The copy comes first, so that it's still made if the report is piped to `head`.
  if copy_path is some(path) {
    repair(edit heap, examination.layout)
    save_copy(snapshot, path, heap) catch io.Error(e) { fail Failure.write_failed("{e}") }
  }

  if report_path is some(path) {
    // A private file is saved in one piece, so the report takes the heap's place in memory.
    heap = []
    var text = List<u8>()
    report.write(examination, options.map, explained, located, piece => text.extend(piece))
    {
      spare_copy(copy_path, path)
      spare_snapshot(snapshot, path, is_snapshot_a_report)
      save_report(snapshot, path, text)
    } catch io.Error(e) {
      fail Failure.write_failed("{e}")
    }
  } else {
    io.with_stdout(add => report.write(examination, options.map, explained, located, add)) catch e {
      fail Failure.write_failed("the report is incomplete: {e}")
    }
  }

  if examination.findings.is_empty() { 0 } else { 1 }
}

// Fails if the copy could replace the snapshot.
fn read_snapshot(snapshot: Path, copy_path: Path?) -> List<u8> {
  path = copy_path else return io.read(snapshot)
  if io.is_same_file(snapshot, path) {
    fail Failure.bad_input("the repaired copy can't replace the snapshot")
  }

  // A pipe can only be read once, so we look before we drain it. We look again afterward, since its
  // writer may have made the file meanwhile, as `tee` does.
  was_piped = is_piped(snapshot)
  if was_piped { refuse_existing_file(path) }
  heap = io.read(snapshot)
  if was_piped { refuse_existing_file(path) }
  heap
}

fn refuse_existing_file(path: Path) {
  if is_regular_file(path) {
    fail Failure.bad_input("the copy of a piped snapshot can't replace a file that exists")
  }
}

// Fails if a report at this path could replace the snapshot.
fn spare_snapshot(snapshot: Path, path: Path, is_snapshot_a_report: Bool = false) {
  if io.is_same_file(snapshot, path) {
    fail Failure.bad_input("{path}: the report can't replace the snapshot")
  }

  // A pipe hides its source, which may even be compressed. So only an empty file is sure not to be
  // it, or an earlier report if that isn't what came down the pipe.
  if is_piped(snapshot) and io.stat(path) is some(stat) and stat.kind is :file and stat.size != 0 {
    if is_snapshot_a_report or not holds_report(path) {
      fail Failure.bad_input("{path}: the report can't replace what may be the piped snapshot")
    }
  }
}

fn holds_report(path: Path) -> Bool { io.read(path).starts_with(report.opening) }

// Fails if a report at this path would replace the copy, which has to have been saved by now.
fn spare_copy(copy_path: Path?, path: Path) {
  saved = copy_path else return
  if (is_regular_file(path) and io.is_same_file(saved, path))
      or (io.stat(saved) is some(stat)
        and find_leftovers(path).any(left => left.stat.is_same_file(stat))) {
    fail Failure.write_failed("{path}: the report can't replace the repaired copy")
  }
}

// A file that an interrupted save left, and that a later save of the same name may remove.
data Leftover { name: Text, stat: io.Stat }

// Fails if either save could remove the snapshot. A name that can't be looked up only fails when
// it's saved to.
fn spare_all_leftovers(snapshot: Path, copy_path: Path?, report_path: Path?) {
  for output in [copy_path, report_path] {
    if output is some(path) {
      spare_leftovers(snapshot, path) catch io.Error(_) {}
    }
  }
}

// Fails if a save to this path could remove the snapshot, or a file that it may have been piped
// from.
fn spare_leftovers(snapshot: Path, path: Path) {
  source = io.stat(snapshot) else return
  for leftover in find_leftovers(path) {
    if source.kind is not :file or leftover.stat.is_same_file(source) {
      fail Failure.bad_input(
        "{leftover.name} was left by an interrupted save, and may be the snapshot"
      )
    }
  }
}

// Returns the files that a save to this path could remove, apart from the one that it replaces.
fn find_leftovers(path: Path) -> List<Leftover> {
  claim never uses files except [files.read]

  if io.stat(path) is some(stat) and stat.kind is not :file { return [] }

  // A save follows a link, unless it's one that's denied here too.
  target = file_details.resolve_link(path) catch io.Error { reason: :denied, .. } { return [] }
  name = target.name() else return []

  // The limits don't let us list the folder, but this handle can look up a save's hidden names.
  folder = match unix.FileInfo.open_parent(target, :read) {
    :ok(opened) => opened
    :failed(reason) => fail io.error(path, reason)
  }

  shown = target.display()
  folder_name = shown.first_bytes(shown.find_last('/').map(slash => slash + 1) else 0)
  var found = List<Leftover>(), free_names = 0
  for number in 1..Int.max_value() {
    hidden = leftovers.hidden_name(name.bytes, number)
    match system.Fs.stat_path(folder.entry(hidden)) {
      :ok(stat) => if stat.kind is :file {
        found.push(Leftover { name: folder_name + hidden.utf8_lossy(), stat })
      }
      :failed(:missing) => free_names += 1
      :failed(reason) => fail io.error(path, reason)
    }

    if free_names > max_rival_saves { break }
  }

  found
}

fn save_copy(snapshot: Path, path: Path, heap: [u8]) {
  if is_redirected_output(path) {
    fail Failure.write_failed("the copy can't be kept private in redirected output: name a file")
  }

  save_for_owner(snapshot, path, heap)
}

fn save_report(snapshot: Path, path: Path, text: [u8]) {
  if is_redirected_output(path) {
    fail Failure.write_failed("{path}: the report can't be kept private in redirected output")
  }

  save_for_owner(snapshot, path, text)
}

// A standard stream is written in place, so a file that it's redirected to would keep its mode.
fn is_redirected_output(path: Path) -> Bool {
  is_regular_file(path)
    and (io.is_same_file(path, "/dev/stdout") or io.is_same_file(path, "/dev/stderr"))
}

// Saves a file with mode 0600, unless that could remove the snapshot.
fn save_for_owner(snapshot: Path, path: Path, bytes: [u8]) {
  spare_leftovers(snapshot, path)

  // The user's umask could take away some of the owner's access too.
  _ = unix.ProcessControl.umask(0o077)
  io.save_private(path, bytes)
}

fn is_piped(snapshot: Path) -> Bool { io.stat(snapshot) is some(stat) and stat.kind is not :file }

fn is_regular_file(path: Path) -> Bool { io.stat(path)?.kind == :file }

fn make_sample(options: SampleOptions) -> u8 {
  size = parse_heap_size(options.size)
    else fail Failure.bad_input("--size has to be a multiple of 16, from 288 to 1T")
  var rng = random.new(options.seed), made = sample.make(size, edit rng)
  injuries = damage.inflict(edit made, options.damage, options.times, edit rng) catch e {
    fail Failure.bad_input("{option_word(e.damage)} needs a {e.state} block: try a larger --size")
  }

  io.save(options.out.path(), made.heap) catch e { fail Failure.write_failed("{e}") }
  io.with_stdout(add => {
    add("made {made.blocks.size.with_noun("block")} in {size.with_noun("byte")}\n")
    for injury in injuries {
      add("{option_word(injury.damage)} at {address(injury.at)}\n")
    }
  }) catch e {
    fail Failure.write_failed("the summary is incomplete: {e}")
  }

  0
}

fn option_word(kind: Damage) -> Text { kind.name.replace("_", "-") }

fn parse_heap_size(text: Str) -> sample.HeapSize? {
  sample.HeapSize.of(try settings.SizeBase.binary.parse_size(text))
}

// If cli printed the help itself, lost output would give the exit code of a crash.
fn print_help(lines: [LogLine]) -> u8 {
  io.with_stdout(add => for line in lines { add("{line}\n") }) catch e {
    fail Failure.write_failed("the help is incomplete: {e}")
  }

  0
}

fn run() -> u8 {
  command = cli.read<Command>("heapex", prints_help: false) catch e {
    return if e.reason is :help { print_help(e.help) } else { cli.report(e) }
  }

  match command {
    :examine(snapshot, options) => examine_snapshot(snapshot.path(), options)
    :sample(options) => make_sample(options)
  }
}

// Prints the message on standard error, with any control characters escaped, and returns the code.
fn report_error(exit_code: u8, message: Str) -> u8 {
  io.report(exit_code, "heapex: {system.unquoted_line(message)}")
}

fn main() -> u8 {
  run() catch failure {
    match failure {
      :bad_input(message) => report_error(2, message)
      :write_failed(message) => report_error(3, message)
    }
  }
}
