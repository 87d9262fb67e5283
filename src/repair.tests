// These tests run the real main with --repair, on a simulated machine.
import server/scenarios { run_command, write_file }
import ./check { with_one_drive }

test "nothing is copied of a clip with a lost file" with scenarios {
  with_one_drive(() => {
    write_file(
      "red/A001_ca82e0ef.xxh64",
      """
        363b02a42408a1f6  C0001.MP4
        c3d9ab4fecf4448b  C0002.MP4
        55d6cc3ed7624ab5  GH010042.MP4
        b51102faa118defb  GH020042.MP4
        # end 368bc2ee57cbf8a8

        """,
    )
    write_file("red/A001_ca82e0ef/C0001.MP4", "one")
    write_file("red/A001_ca82e0ef/GH010042.MP4", "first part")
    write_file("red/A001_ca82e0ef/GH020042.MP4", "the re")
    ran = run_command("--repair --internal red")
    expect ran.exit_code == 1 and ran.stdout == """
      Card A001_ca82e0ef
        C0001.MP4
          in red/A001_ca82e0ef
          MISSING: a second copy
        C0002.MP4
          MISSING: both copies
        GH010042.MP4
        GH020042.MP4
          damaged: red/A001_ca82e0ef/GH020042.MP4
          MISSING: both copies
      LOST A001_ca82e0ef: 2 of 4 files with no good copy
      Protected 0 of 1 card.

      """
  })
}

test "a clip is pieced together in the next folder" with scenarios {
  with_one_drive(() => {
    write_file(
      "red/A001_ca82e0ef.xxh64",
      """
        55d6cc3ed7624ab5  GH010042.MP4
        b51102faa118defb  GH020042.MP4
        # end 1e208eeb509371f4

        """,
    )
    write_file("red/A001_ca82e0ef/GH010042.MP4", "first part")
    write_file("red/A001_ca82e0ef/GH020042.MP4", "the rust")
    write_file("red/A001_ca82e0ef~2/GH010042.MP4", "first port")
    write_file("red/A001_ca82e0ef~2/GH020042.MP4", "the rest")
    ran = run_command("--repair --internal red")
    expect ran.exit_code == 1 and ran.stdout == """
      Card A001_ca82e0ef
        GH010042.MP4
        GH020042.MP4
          in red/A001_ca82e0ef~3
          damaged: red/A001_ca82e0ef/GH020042.MP4
          damaged: red/A001_ca82e0ef~2/GH010042.MP4
          MISSING: a second copy
      AT RISK A001_ca82e0ef: 2 of 2 files not verified on two physical drives
      Protected 0 of 1 card.

      """
  })
}

test "a repair takes no card, and no --check" with scenarios {
  with_one_drive(() => {
    write_file("A001/C0001.MP4", "footage")
    write_file("red/notes.txt", "mine")
    ran = run_command("{each("A001", "--check")} --repair --internal red")
    expect ran.exit_code == 2 and ran.stdout == ""
  })
}
