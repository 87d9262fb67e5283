// Words a card's location list and its verdict, after an offload or a check.
import printf
import ./cards { Listing }
import ./check { Check }
import ./drives { Drive }
import ./findings { Fault, Finding }
import ./ledger { Record, Verdict }

const on_word = " (a separate drive on your word)"

// Whether no line begins with so much as the S of SAFE.
pub spec fn clears_no_card(text: [u8]) -> Bool {
  every at, byte in text { byte != 'S' or (at > 0 and text[at - 1] != '\n') }
}

// Returns the location list, and then the verdict on the last line.
pub fn card_text(
  name: Str,
  card: Listing,
  records: [Record],
  drives: [Text],
  verdict: Verdict,
) -> Text {
  claim result.ends_with("\n" + verdict_line(name, card, verdict))
  claim clears_no_card(result) == (verdict is not :safe)

  location_list(name, card, records, drives) + verdict_line(name, card, verdict)
}

// Control characters are replaced, so that a file's name can't forge a line.
fn line(start: Str, rest: Str) -> Text {
  claim result.starts_with(start) and result.ends_with("\n")
  claim every at in start.size..result.size - 1 { result[at] != '\n' }

  "{start}{printf.replace_control_chars(rest)}\n"
}

fn location_list(name: Str, card: Listing, records: [Record], drives: [Text]) -> Text {
  claim clears_no_card(result) and result.ends_with("\n")

  items = records.flat_map(record => clip_lines(record, drives))
    + card.problems.map(problem => "problem: {problem}")
  var text = line("Card ", name)
  for item in items { text.add(line("  ", item)) }
  text
}

fn clip_lines(record: Record, drives: [Text]) -> List<Text> {
  var lines = List<Text>()
  for index, file in record.clip.files {
    digest = record.digests.map(digests => ", xxh64 {digests[index].hex(16)}") else ""
    lines.push("{file.path} ({file.size.with_commas()} bytes{digest})")
  }

  for (drive, verified) in record.copies.sorted_by(held => held.0) {
    caveat = if verified.medium.is_identified { "" } else { on_word }
    lines.push("  in {drives[drive].trim_suffix("/")}/{verified.folder}{caveat}")
  }

  for setback in record.setbacks { lines.push("  note: {setback}") }
  for (drive, folder) in record.partial_folders {
    if not record.is_on(drive) {
      lines.push("  note: {drives[drive]}: {folder} may hold only part of this clip")
    }
  }

  if not record.has_two_copies() { lines.push("  MISSING: {shortfall(record)}") }
  lines
}

fn shortfall(record: Record) -> Str {
  if record.is_unreadable {
    "the clip can't be read from the card"
  } else if record.copies.is_empty() {
    "both copies, for lack of a working drive with room"
  } else {
    "a second copy, for lack of another physical drive that works and has room"
  }
}

// The two verdicts share no wording, so that neither a glance nor a grep can mistake them.
fn verdict_line(name: Str, card: Listing, verdict: Verdict) -> Text {
  claim if verdict is :safe {
    result.starts_with("SAFE TO REUSE ")
  } else {
    result.starts_with("DO NOT ERASE ") and clears_no_card(result)
  }

  files = card.files.size.with_noun("file", "files")
  reason = match verdict {
    :safe => return line("SAFE TO REUSE ", "{name}: {files} verified on two physical drives")
    :not_all_listed => "it may hold files that weren't copied"
    :empty => "no files were found, so check that it's mounted"
    :short_of_copies(count) => "{count} of {files} not verified on two physical drives"
  }

  line("DO NOT ERASE ", "{name}: {reason}")
}

// The last line of a run. `kept` names the cards that aren't cleared.
pub fn summary(card_count: Size, kept: [Text]) -> Text {
  claim clears_no_card(result)

  cleared = "{card_count - kept.size} of {card_count.with_noun("card", "cards")}."
  line("Cleared ", if kept.is_empty() { cleared } else { "{cleared} Keep {kept.join(", ")}" })
}

// Returns the whole report of a check.
pub fn check_text(check: Check, drives: [Drive]) -> Text {
  claim clears_no_card(result)

  var text = ""
  for finding in check.findings {
    text.add(line("Card ", finding.card.name))
    for index, record in finding.records {
      for item in found_lines(record, finding.faults[index], drives) { text.add(line("  ", item)) }
    }

    text.add(finding_line(finding))
  }

  for folder in check.unchecked {
    text.add(line("UNCHECKED ", "{folder}: it has no usable list"))
  }

  protected = check.findings.count(finding => finding.verdict() is :protected)
  text + line("Protected ", "{protected} of {check.findings.size.with_noun("card", "cards")}.")
}

fn found_lines(record: Record, faults: [Fault], drives: [Drive]) -> List<Text> {
  var lines = record.clip.files.map(file => file.path)
  for (drive, verified) in record.copies {
    caveat = if drives[drive].is_on_word { on_word } else { "" }
    lines.push("  in {drives[drive].path_of(verified.folder)}{caveat}")
  }

  for fault in faults {
    lines.push("  {fault.kind.name}: {drives[fault.drive].path_of(fault.path)}")
  }

  if not record.has_two_copies() {
    lines.push(
      "  MISSING: {if record.copies.is_empty() { "both copies" } else { "a second copy" }}"
    )
  }

  lines
}

fn finding_line(finding: Finding) -> Text {
  claim if result.starts_with("P") { findings.is_protected(finding) }

  (name, files) = (finding.card.name, finding.card.entries.size.with_noun("file", "files"))
  match finding.verdict() {
    :protected => line("PROTECTED ", "{name}: {files} verified on two physical drives")
    :at_risk(count) =>
      line("AT RISK ", "{name}: {count} of {files} not verified on two physical drives")
    :lost(count) => line("LOST ", "{name}: {count} of {files} with no good copy")
  }
}
