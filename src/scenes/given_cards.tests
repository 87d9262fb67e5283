// What an offload makes of the names that it's given for cards.
import file_details
import io
import system
import server/scenarios { run_command, write_file }
import /src/report
import ./helpers/studio {
  files_in, folders_holding, is_cleared, load_shots, mount_as, set_room, shot, tamper,
}
import ./helpers/usual_card { long_take, with_card }

test "one folder of a card doesn't clear it" with scenarios {
  with_card(() => {
    write_file("A001/PRIVATE/M4ROOT/CLIP/C0001.MP4", "not in DCIM")
    mount_as("A001", "exfat")
    run = run_command("A001/DCIM --to red --to blue")
    expect run.exit_code == 1 and run.stdout.ends_with("""
        problem: it's only a part of its file system, so give the top of the card
      DO NOT ERASE A001/DCIM: it may hold files that weren't copied
      Cleared 0 of 1 card. Keep A001/DCIM

      """)
    expect files_in("red").size == 3 and files_in("blue").size == 3  // It gets no list.
  })
}

test "however a card is named, it's cleared just if all that a format would erase is copied"
    with scenarios {
  with_card(() => {
    shots = [long_take.on("NO NAME"), shot("NO NAME", [("PRIVATE/CLIP/C1.MP4", "interview")])]
    load_shots(shots)
    mount_as("NO NAME", each("exfat", "vfat", "udf", "hfsplus", "ntfs3", "fuseblk"))
    below = each("", "/", "/DCIM/..", "/DCIM", "/PRIVATE/CLIP")
    target = system.any_path("/here/NO NAME{below}")
    file_details.make_symlink(target, "link")
    run = run_command("{each("link", "'{target}'")} --to red --to blue")
    expect run.stdout.contains("\nSAFE") == shots.all(clip => clip.holders() == ["red", "blue"])
    expect run.exit_code == if below is "" | "/" | "/DCIM/.." { 0 } else { 1 }
  })
}

test "a card that's given twice doesn't take another's room" with scenarios {
  with_card(() => {
    for card in ["A", "B"] { write_file("{card}/{card}.MP4", card.repeat(2 << 20)) }
    set_room([5 << 10, 5 << 10])
    run = run_command("A A B --to red --to blue")
    expect run.exit_code == 0 and run.stdout.ends_with("\nCleared 2 of 2 cards.\n")
    expect run.stderr.starts_with("offload: A is left out: it's the same card as A\n")
  })
}

// Each is a name and the folder that it leads to.
const card_names: [(Str, Str?)] = [
  ("one/X", "one/X"),
  ("./one/X", "one/X"),
  ("/here/one/X/", "one/X"),
  ("two/../one/X/.", "one/X"),
  ("link", "one/X"),
  ("two/X", "two/X"),
  ("above/X", "two/X"),
  ("E", "E"),
  ("E/", "E"),
  ("nope", none),
]

type NameIndex = Int where 0 <= it < 10
type Mentions = List<NameIndex> where 1 <= it.size <= 6

test "however the cards are named, each folder is one card, by its first name" (mentions: Mentions)
    with scenarios {
  with_card(() => {
    for card in ["one/X", "two/X"] { tamper("{card}/C1.MP4", card) }  // These two look alike.
    io.make_folders("E")
    file_details.make_symlink("/here/one/X", "link")
    file_details.make_symlink("/here/two", "above")

    var first_names = Map<Text, Text>(), notices = List<Text>(), kept = List<Text>()
    for (name, leads_to) in mentions.map(index => card_names[index]) {
      if leads_to is some(folder) and first_names.get(folder) is some(first) {
        notices.push("offload: {name} is left out: it's the same card as {first}")
        continue
      }

      if leads_to is some(folder) { first_names[folder] = name }
      if leads_to is none | some("E") { kept.push(name) }
    }

    run = run_command("{mentions.map(index => card_names[index].0).join(" ")} --to red --to blue")
    for card in ["one/X", "two/X"] {
      expect folders_holding("red", "C1.MP4", card).size
        == if first_names.has(card) { 1 } else { 0 }
      if first_names.get(card) is some(name) { expect is_cleared(run.stdout, name) }
    }

    count = mentions.size - notices.size
    expect run.stdout.lines().count(line => line.starts_with("Card ")) == count
    expect run.stdout.ends_with(report.summary(count, kept))
    news = run.stderr.lines().filter(line => not line.contains(": verified "))
    expect news.map(line => copy line) == notices
    expect run.exit_code == if kept.is_empty() { 0 } else { 1 }
  })
}

test "an empty card is reported once, by its first name" with scenarios {
  with_card(() => {
    for folder in ["E", "own"] { io.make_folders("./{folder}") }
    (first, rest) = each(("E", "./E E/"), ("own/../E", "E"))
    run = run_command("{first} {rest} --internal own")
    expect run.exit_code == 1 and run.stderr.contains("it's the same card as {first}\n")
    expect run.stdout == """
      Card {first}
      DO NOT ERASE {first}: no files were found, so check that it's mounted
      Cleared 0 of 1 card. Keep {first}

      """
  })
}
