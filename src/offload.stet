// Takes each card from its listing to its verdict. The cards are worked on side by side.
import tasks
import ./cards { Card }
import ./clips
import ./drives { Drive }
import ./ledger { Record }
import ./naming
import ./output { print }
import ./positions { indexes }
import ./report
import ./round
import ./space { Room, Space }
import ./work { Work }

pub data Outcome { is_safe: Bool, is_reported: Bool }

// Prints each card's report as soon as nothing more can be done for that card.
pub fn run(cards: [Card], drives: [Drive]) -> List<Outcome> {
  claim result.size == cards.size
  claim every index, outcome in result {
    any conclude(card, _, _) returned concluded {
      concluded == outcome and is_card_at(cards, index, card)
    }
  }

  names = naming.name_cards(cards)
  works = tasks.map_index(cards.size, index => {
    listing = cards[index].listing
    records = clips.group(listing.files).map(clip => Record(clip))
    is_card_kept = not listing.problems.is_empty()
    var work = Work(index, List.filled(drives.size, names[index]), is_card_kept, records, drives)
    work.survey(drives)
    work
  })

  with Room = Space(drives) {
    // The first plan covers all the cards, so that it can share the room out among them.
    targets = Room.assign(works.map(work => work.needs()))
    tasks.map_index(works.size, index => {
      var work = copy works[index]
      make_copies(cards[index], edit work, targets[index], drives)
      conclude(cards[index], work.records, drives)
    })
  }
}

// Plans again after each round, to make up for what failed. That ends, because each round settles
// at least one job: a copy is verified, or a clip, a drive or a folder is ruled out for it. When no
// job is left, each drive gets one try at the card's list.
fn make_copies(card: Card, edit work: Work, first_targets: [List<Size>], drives: [Drive]) {
  // The copies are looked at once more before the verdict.
  claim after round.run(_, _, _, _) returned _ { Work.survey returned _ }
  claim after give_lists(_, _, _) returned _ { Work.survey returned _ }

  // Only a card that's fully listed gets a list, and only when each clip has a verified copy.
  claim before give_lists(given, _, _) {
    card.listing.problems.is_empty() and every record in given.records { record.copies.size > 0 }
  }

  var jobs = work.adopt(first_targets)
  loop {
    if jobs.any(for_clip => not for_clip.is_empty()) {
      work.end_round(round.run(card, work.records, jobs, drives), jobs)
    } else {
      due = indexes(drives.size).filter(drive => work.folder_to_list(drive) is not none)
      if due.is_empty() or not is_all_copied(card, work.records) { return }
      give_lists(work, due, drives)
      for drive in due { work.note_listed(drive) }
    }

    work.survey(drives)
    work.release_list_room()
    jobs = work.adopt(Room.assign([work.needs()])[0])
  }
}

// A card that has gained or changed a file isn't all copied, but one that has been ejected may be.
fn is_all_copied(card: Card, records: [Record]) -> Bool {
  card.listing.problems.is_empty()
    and records.all(record => not record.copies.is_empty())
    and Set.of(card.listing.files).has_all(Set.of(cards.scan(card.path).files))
}

fn give_lists(work: Work, holders: [Size], drives: [Drive]) {
  list = work.list()
  tasks.each_index(holders.size, at => {
    _ = work.give_list(list, holders[at], drives[holders[at]])
  })
}

// Lists the card once more, since the verdict is about what's on it now. Nothing on the card is
// open or read after that, so it can be ejected as soon as its verdict shows.
fn conclude(card: Card, records: [Record], drives: [Drive]) -> Outcome {
  claim result.is_safe == is_safe_now(card, records)

  // One report is printed, under this card's name, and it clears the card exactly when that's safe.
  claim print.calls.size == 1 and print returned result.is_reported
  claim before print(text) {
    report.card_text(name: card.path.display()) returned text
      and report.clears_no_card(text) != is_safe_now(card, records)
  }

  var listing = cards.scan(card.path)
  for problem in card.listing.problems { _ = listing.problems.push_unique(problem) }
  if listing != card.listing {
    listing.problems.push("the card isn't as it was at the start, so offload it again")
  }

  verdict = ledger.verdict(listing, records)
  names = drives.map(drive => drive.name)
  is_reported = print(report.card_text(card.path.display(), listing, records, names, verdict))
  Outcome { is_safe: verdict is :safe, is_reported }
}

// Whether the card, when it was listed again, was as it had been, with two copies of every file.
spec fn is_safe_now(card: Card, records: [Record]) -> Bool {
  any cards.scan(path) returned listing { path == card.path and listing == card.listing }
    and ledger.is_secured(card.listing, records)
}

spec fn is_card_at(cards: [Card], index: Int, card: Card) -> Bool {
  0 <= index < cards.size and cards[index] == card
}
