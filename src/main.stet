// offload CARD... --to DRIVE --to DRIVE... [--report NAME]
//
// Exits with 0 if every card is cleared, 1 if one isn't, 2 if nothing could be started, and 3 if
// part of the report was lost.
//
// offload --check --to DRIVE --to DRIVE...
// offload --repair --to DRIVE --to DRIVE... [--report NAME]
//
// Exits with 0 if there's a card, all are protected, no folder or drive went unchecked, and each
// damaged list has a usable one of its name, or else as above.
import cli
import exec
import file_details
import io
import tasks
import ./cards { Card }
import ./check { Check }
import ./copies
import ./drives { Drive, Given, Purpose }
import ./findings
import ./hardware { Hardware }
import ./inspection { Sights }
import ./ledger
import ./offload { Outcome }
import ./output { Transcript, print, tell }
import ./rebuild
import ./repair
import ./report
import ./round
import ./saving
import ./shelves
import ./staging
import ./top_files
import ./waiting { repeat_if_paused_unless_hung, unless_hung }

// Nothing is overwritten. The only way to write is through a file that was just made, and the only
// way to name one refuses a name that's taken. `exec.run` is for dd, which the claim can't see
// into.
claim never uses files except [
  files.read,
  io.Folder.open_to_edit,
  io.Folder.lock,
  io.Folder.make_folders,
  io.Folder.sync,
  Disk.open_above,
  Disk.sync,
  io.Folder.create_new,
  io.File.write_at,
  io.File.sync,
  file_details.set_metadata,
  io.Folder.rename_new,
  io.Folder.remove_tree,
  exec.run,
]

// Only `drives.open` gives out a folder to write in, and it says when that's on the system's drive.
claim never uses io.Folder.open_to_edit except [drives.open]
claim never uses drives.open except [open_drives]

// Files are only made in the staging folder, and only removed from there.
claim before io.Folder.create_new(_, path, _, _, _) { drives.is_in_staging(path) }
claim before io.Folder.remove_tree(_, path, _) { drives.is_in_staging(path) }

// Times are only set on a file that's being staged.
claim never uses file_details.set_metadata except [staging.Staging.write]

// Files only move into or out of that folder, and these two functions say which ones.
claim never uses io.Folder.rename_new except [copies.publish, top_files.save]
claim never uses copies.publish except [copies.complete]

claim before io.Folder.rename_new(_, from, to, _, _) {
  (drives.is_in_staging(from) and drives.is_outside_staging(to))
    or (drives.is_outside_staging(from) and drives.is_in_staging(to))
}

// Readings and copies get into the records in just one way, which `round.run` has claims about.
// A check starts its records from its own readings, and an offload never does.
claim never uses ledger.Record.found except [check.run]
claim never uses copies.recognize except [check.run]
claim never uses check.run except [check_drives]
claim never uses ledger.Record.add_copy except [round.run, rebuild.run]
claim never uses ledger.Record.note_reading except [round.run]
claim never uses rebuild.run except [check_drives]

// Only a card's own conclusion can say that it's safe.
claim never uses Stdout except [print, cli.read, cli.report]
claim never uses print except [offload.conclude, print_summary, print_check]

// The transcript holds only what's printed. Nothing is printed once the saving of it has begun, so
// a saved report lacks no line, and no verdict waits for it.
claim never uses Transcript except [print, saving.save_report]
claim never uses Transcript.add except [print]
claim before print(_) { saving.save_report never called }

// Time is only measured in the one way that leaves out the program's pauses.
claim never uses Clock.monotonic except [waiting.look, exec.run, io.Folder.lock]

// Copies each camera card to two physical drives, and says when it's safe to reuse.
data Options {
  cards: List<cli.File>,
  to: List<cli.File>,        // a folder on a drive; give this for each drive
  trusted: List<cli.File>,   // like --to, for a drive of its own that Linux can't identify
  internal: List<cli.File>,  // like --to, for a folder on the system's own drive
  check: Bool,               // take no cards, and read back those that are on the drives
  repair: Bool,              // like --check, but make up the copies and lists that are missing
  report: cli.AnyText?,      // save the report on each drive under this name, such as day1.txt
}
  where not check or report is none, "--report doesn't go with --check, which changes nothing",
    report.map(name => is_report_name(name.text())) else true,
    "--report takes a name that ends in .txt and has no /",
    to.size + trusted.size + internal.size > 0, "name the drives with --to",
    not (check and repair), "give --check or --repair, but not both",
    check or repair or cards.size > 0, "name the cards, or give --check or --repair",
    not (check or repair) or cards.size == 0, "--check and --repair take no cards"

fn is_report_name(name: Str) -> Bool { name.ends_with(".txt") and not name.has('/') }

fn Options.purpose(self) -> Purpose {
  if @check { :check } else if @repair { :repair } else { :offload }
}

fn Options.folders(self) -> List<(cli.File, Given)> {
  @to.map(folder => (folder, Given.to))
    + @trusted.map(folder => (folder, Given.trusted))
    + @internal.map(folder => (folder, Given.internal))
}

Options is cli.Cli {
  cards as "CARD",
  to as "--to DRIVE",
  trusted as "--trusted DRIVE",
  internal as "--internal DRIVE",
  report as "--report NAME"
}

// A drive that can't be used is left out, since the others may be enough.
fn open_drives(options: Options, cards: [Card], machine: Hardware) -> List<Drive> {
  claim before drives.open(path, given, _, _, _) {
    given is not :internal or options.internal.any(folder => folder.path() == path)
  }

  var opened = List<Drive>()
  for (folder, given) in options.folders() {
    {
      drive = drives.open(folder.path(), given, cards, machine, options.purpose())
      if options.check and opened.any(other => other.is_same(drive)) { fail drives.Unfit.in_use }
      opened.push(drive)
    } catch e {
      tell("{folder.text()} is left out: {e}")
    }
  }

  opened
}

fn clear_staging(opened: [Drive], left_out: [Size] = []) {
  for index, drive in opened {
    if not drive.is_writable or left_out.has(index) { continue }
    unless_hung(() => drives.clear_staging(drive.folder)) catch e { tell("{drive.name}: {e}") }
  }
}

// Returns false if it was lost.
fn print_summary(cards: [Card], outcomes: [Outcome]) -> Bool {
  claim before io.write_stdout(text) { report.clears_no_card(text) }

  var kept = List<Text>()
  for index, outcome in outcomes {
    if not outcome.is_safe { kept.push(cards[index].path.display()) }
  }

  print(report.summary(outcomes.size, kept))
}

fn scan_cards(paths: [Path], machine: Hardware) -> List<Card> {
  claim result.map(card => card.path) == paths

  tasks.map_index(paths.size, index => cards.first_scan(paths[index], machine))
}

// A card keeps its first name and place.
fn without_repeats(named: [Card]) -> List<Card> {
  claim is_each_once(result, named)

  var distinct = List<Card>()
  for card in named {
    if distinct.first_where(earlier => earlier.is_same(card)) is some(first) {
      tell("{card.path.display()} is left out: it's the same card as {first.path.display()}")
    } else {
      distinct.push(card)
    }
  }

  distinct
}

// Whether `distinct` has each card that was named, no other, and none of them twice.
spec fn is_each_once(distinct: [Card], named: [Card]) -> Bool {
  every card in named {
    any kept in distinct { kept == card or kept.is_same(card) }
  }
    and every kept in distinct { named.has(kept) }
    and every at, kept in distinct {
      every earlier in distinct[..at] { not earlier.is_same(kept) }
    }
}

// Returns false if it was lost.
fn print_check(found: Check, opened: [Drive]) -> Bool {
  claim before io.write_stdout(text) {
    report.check_text(found, opened) returned text and report.clears_no_card(text)
  }

  claim result == (io.write_stdout returned _)

  print(report.check_text(found, opened))
}

fn check_drives(options: Options, machine: Hardware) -> u8 {
  // A check opens no drive for writing, and doesn't even remove unfinished files.
  claim if options.check and not options.repair {
    io.Folder.open_to_edit never called
      and io.Folder.remove_tree never called
      and repair.run never called
      and saving.save_report never called
  }

  // The exit code is 0 only if a report was printed which has a card, and leaves nothing in doubt.
  claim if result == 0 {
    any print_check(found, opened) returned true {
      last check.run returned found
        and opened.size == options.to.size + options.trusted.size + options.internal.size
        and found.left_out.is_empty()
        and found.unchecked.is_empty()
        and found.findings.size > 0
        and every finding in found.findings { findings.is_protected(finding) }
        and every shelf in found.shelves {
          every name in shelf.damaged_lists { shelves.has_usable_list(found.shelves, name) }
        }
    }
  }

  opened = open_drives(options, [], machine)
  if opened.is_empty() { return io.report(2, "offload: there's no drive to check") }
  var found = check.run(opened, List.filled(opened.size, Sights()))
  if options.repair {
    sights = repair.run(found, opened)
    clear_staging(opened)
    found = check.run(opened, sights)
  }

  is_reported = print_check(found, opened)
  if options.report is some(name) {
    saving.save_report(name.text(), opened, found.left_out)
    clear_staging(opened, found.left_out)
  }

  if not is_reported { return 3 }
  if found.is_all_well() and opened.size == options.folders().size { 0 } else { 1 }
}

fn main() -> u8 {
  // Apart from --help, the exit code is 0 exactly when every card was cleared and that was printed.
  claim result != 0
    or cli.read<Options> failed _
    or offload.run returned _
    or check_drives returned 0
  claim every offload.run(_, _) returned outcomes {
    (result == 0)
      == (outcomes.all(outcome => outcome.is_safe and outcome.is_reported)
        and print_summary returned true)
  }

  claim before offload.run(given, _) {
    any cli.read<Options>(_, _, _, _, _) returned options {
      any scan_cards(_, _) returned scanned {
        scanned.map(card => card.path) == options.cards.map(card => card.path())
          and is_each_once(given, scanned)
          and not options.check
          and not options.repair
      }
    }
  }

  options = cli.read<Options>("offload", reject_repeats: true) catch e { return cli.report(e) }
  machine = repeat_if_paused_unless_hung(() => Hardware.read()) catch e {
    return io.report(2, "offload: {e}")
  }

  if options.purpose() is not :offload { return check_drives(options, machine) }
  scanned = scan_cards(options.cards.map(card => card.path()), machine)
  distinct = without_repeats(scanned)

  // A drive may be inside a card by any of that card's paths.
  opened = open_drives(options, scanned, machine)
  if opened.is_empty() {
    return io.report(2, "offload: there's no drive to copy to, so no card is cleared")
  }

  outcomes = offload.run(distinct, opened)
  is_reported = print_summary(distinct, outcomes)
  if options.report is some(name) { saving.save_report(name.text(), opened) }
  clear_staging(opened)
  if not is_reported or outcomes.any(outcome => not outcome.is_reported) { return 3 }
  if outcomes.all(outcome => outcome.is_safe) { 0 } else { 1 }
}
