// What an offload does when a copy reads back wrongly, or the card does.
import server/scenarios { read_file, run_command }
import ./helpers/studio { files_in, tamper }
import ./helpers/usual_card { damage_staged, long_take, with_card }

// Any further reading of the card would give other bytes.
fn spoil_card() { tamper("A001/DCIM/GH020042.MP4", "not this") }

test "a bad copy is made up for on another drive, without reading the card again" with scenarios {
  with_card(
    () => {
      damage_staged("blue")
      spoil_card()
    },
    () => {
      run = run_command("A001 --to red --to blue --to green")
      expect run.exit_code == 0
      expect run.stdout.contains("note: blue: A001_ca82e0ef/DCIM/GH020042.MP4 didn't read back")
      expect long_take.holders() == ["red", "green"]
      expect files_in("blue")
        == ["blue/A001_ca82e0ef.xxh64", "blue/A001_ca82e0ef/DCIM/GH010043.MP4"]
    },
  )
}

test "a bad copy with no drive to spare keeps the card" with scenarios {
  with_card(
    () => damage_staged("blue"),
    () => {
      run = run_command("A001 --to red --to blue")
      expect run.exit_code == 1 and run.stdout.contains("\nDO NOT ERASE A001: 2 of 3 files")
    },
  )
}

test "if both copies are bad, the card is read again" with scenarios {
  with_card(
    () => {
      damage_staged("red")
      damage_staged("blue")
    },
    () => {
      expect run_command("A001 --to red --to blue --to green --to red2").exit_code == 0
      expect long_take.holders() == ["red2", "green"]
    },
  )
}

test "a card that reads differently the second time is kept" with scenarios {
  with_card(
    () => {
      damage_staged("red")
      damage_staged("blue")
      spoil_card()
    },
    () => {
      run = run_command("A001 --to red --to blue --to green --to red2")
      expect run.exit_code == 1 and run.stdout.contains("the card read differently")
      expect long_take.part(0).holders() == [] and not run.stdout.contains("note: green")
    },
  )
}

test "a verified copy that goes bad isn't passed on, and no longer counts" with scenarios {
  decayed = "red/A001_ca82e0ef/DCIM/GH020042.MP4"
  with_card(
    () => {
      damage_staged("blue")
      if read_file(decayed) is not none { tamper(decayed, "decayed!") }
    },
    () => {
      run = run_command("A001 --to red --to blue --to green")
      expect run.exit_code == 1 and run.stdout.contains("no longer matches the card")
      expect long_take.holders() == ["green"]
    },
  )
}
