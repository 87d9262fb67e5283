// Words a card's location list and its verdict.
import printf
import ./cards { Listing }
import ./ledger { Record, Verdict }

// Returns the location list, and then the verdict on the last line. Control characters are
// replaced, so that a file's name can't forge a line.
pub fn card_text(
  name: Str,
  card: Listing,
  records: [Record],
  drives: [Text],
  verdict: Verdict,
) -> Text {
  var lines: List<Text> = ["Card {name}"]
  for record in records { lines.append(clip_lines(record, drives)) }
  for problem in card.problems { lines.push("  problem: {problem}") }
  lines.push(verdict_line(name, card, verdict))
  lines.map(line => "{printf.replace_control_chars(line)}\n").join("")
}

fn clip_lines(record: Record, drives: [Text]) -> List<Text> {
  var lines = List<Text>()
  for index, file in record.clip.files {
    digest = record.digests.map(digests => ", xxh64 {digests[index].hex(16)}") else ""
    lines.push("  {file.path} ({file.size.with_commas()} bytes{digest})")
  }

  for (drive, verified) in record.copies.sorted_by(held => held.0) {
    caveat = if verified.medium.is_identified { "" } else { " (a separate drive on your word)" }
    lines.push("    in {drives[drive].trim_suffix("/")}/{verified.folder}{caveat}")
  }

  for setback in record.setbacks { lines.push("    note: {setback}") }
  if not record.has_two_copies() { lines.push("    MISSING: {shortfall(record)}") }
  lines
}

fn shortfall(record: Record) -> Str {
  if record.is_unreadable {
    "the clip can't be read from the card"
  } else if record.copies.is_empty() {
    "both copies, for lack of a working drive with room"
  } else {
    "a second copy, for lack of another physical drive that works and has room"
  }
}

// The two verdicts share no wording, so that neither a glance nor a grep can mistake them.
fn verdict_line(name: Str, card: Listing, verdict: Verdict) -> Text {
  files = card.files.size.with_noun("file", "files")
  reason = match verdict {
    :safe => return "SAFE TO REUSE {name}: {files} verified on two physical drives"
    :not_all_listed => "it may hold files that weren't copied"
    :empty => "no files were found, so check that it's mounted"
    :short_of_copies(count) => "{count} of {files} not verified on two physical drives"
  }

  "DO NOT ERASE {name}: {reason}"
}

// The last line of a run. `kept` names the cards that aren't cleared.
pub fn summary(card_count: Size, kept: [Text]) -> Text {
  cleared = "Cleared {card_count - kept.size} of {card_count.with_noun("card", "cards")}."
  line = if kept.is_empty() { cleared } else { "{cleared} Keep {kept.join(", ")}" }
  "{printf.replace_control_chars(line)}\n"
}
