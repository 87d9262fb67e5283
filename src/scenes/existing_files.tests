// What an offload does with the files that a drive already has under a card's names.
import server/scenarios { read_file, run_command, write_file }
import ./helpers/studio { files_in, set_room, tamper }
import ./helpers/usual_card { damage_staged, long_take, twin_take, with_card }

test "cards that look the same are kept apart, in one run or in two" (is_one_run: Bool)
    with scenarios {
  with_card(() => {
    for (path, contents) in long_take.files { tamper("one/X/{path}", contents) }
    for (path, contents) in twin_take.files { tamper("two/X/{path}", contents) }
    if is_one_run {
      expect run_command("one/X two/X --to red --to blue").exit_code == 0
    } else {
      expect run_command("one/X --to red --to blue").exit_code == 0
      second = run_command("two/X --to red --to blue")
      expect second.exit_code == 0 and second.stdout.contains("~2\n")
    }

    for clip in [long_take, twin_take] { expect clip.holders() == ["red", "blue"] }
    expect files_in("red").size == 4 + 2
  })
}

test "a second run verifies the copies again, and adds none" with scenarios {
  with_card(() => {
    first = run_command("A001 --to red --to blue")
    expect run_command("A001 --to green --to red --to blue").stdout == first.stdout
    expect files_in("red").size == 3 + 1 and files_in("green").is_empty()
  })
}

test "a clip is finished where it was begun, after a Mac has put ._ files on the drive"
    with scenarios {
  with_card(() => {
    write_file("red/A001_ca82e0ef/DCIM/GH010042.MP4", "first half")
    write_file("red/._A001_ca82e0ef", "Finder's tags")
    expect run_command("A001 --to red --to blue").exit_code == 0
    expect files_in("red/A001_ca82e0ef").size == 3 and files_in("red").size == 4 + 1
  })
}

test "a file with other contents is left alone, and its whole clip goes beside it" with scenarios {
  with_card(() => {
    _ = run_command("A001 --to red --to blue")
    (path, edited) = ("red/A001_ca82e0ef/DCIM/GH020042.MP4", each("the Rest", "graded"))
    write_file(path, edited)
    for _ in 0..2 { expect run_command("A001 --to red --to blue").exit_code == 0 }
    expect read_file(path) == edited
    expect files_in("red/A001_ca82e0ef~2").size == 2 and files_in("red").size == 5 + 1
    expect long_take.holders() == ["red", "blue"]
  })
}

test "a file with the name of one of a clip's folders sends the clip to ~2" with scenarios {
  with_card(() => {
    write_file("red/A001_ca82e0ef/DCIM", "somebody")
    expect run_command("A001 --to red --to blue").exit_code == 0
    expect files_in("red/A001_ca82e0ef~2").size == 3
    expect read_file("red/A001_ca82e0ef/DCIM") == "somebody"
  })
}

type Obstacle = nothing | no_room | bad_write

test "whatever is in the way, a clip that was left in part is made whole or else reported"
    with scenarios {
  (obstacle, is_beside, is_elsewhere) = (each(Obstacle.all), each(false, true), each(false, true))
  with_card(
    () => if obstacle is :bad_write { damage_staged("red") },
    () => {
      if is_elsewhere {
        expect run_command("A001 --to blue --to green").exit_code == 0
      }

      if is_beside { twin_take.on("red/A001_ca82e0ef").load() }
      folder = if is_beside { "A001_ca82e0ef~2" } else { "A001_ca82e0ef" }
      long_take.part(0).on("red/{folder}").load()
      if obstacle is :no_room { set_room([0, 100, 100]) }

      run = run_command("A001 --to red --to blue --to green")
      expect long_take.holders().has("red") == (obstacle is :nothing)
      expect run.stdout.contains("red: {folder} may hold only part") == (obstacle is not :nothing)
    },
  )
}
