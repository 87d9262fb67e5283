// These tests run the real main with --check, on a simulated machine.
import server/scenarios { run_command, write_file }
import ./main

// Here red and blue are folders on the system's own file system.
pub fn with_one_drive(scene: fn()) {
  scenarios.run(main.main, autostart: false, other_programs: _ => 0, scene)
}

test "damaged and absent files are reported, and so is a folder with no list" with scenarios {
  with_one_drive(() => {
    write_file(
      "red/A001_ca82e0ef.xxh64",
      """
        55d6cc3ed7624ab5  GH010042.MP4
        b51102faa118defb  GH020042.MP4
        # end 1e208eeb509371f4

        """,
    )
    write_file(
      "blue/A001_ca82e0ef.xxh64",
      """
        55d6cc3ed7624ab5  GH010042.MP4
        b51102faa118defb  GH020042.MP4
        # end 1e208eeb509371f4

        """,
    )
    write_file("red/A001_ca82e0ef/GH010042.MP4", "first part")
    write_file("red/A001_ca82e0ef/GH020042.MP4", "the rest")
    write_file("blue/A001_ca82e0ef/GH010042.MP4", "first pArt")
    write_file("red/B001_5d0f3a9c/C0001.MP4", "older")
    write_file("red/Project/notes.txt", "mine")
    ran = run_command("--check --internal red --internal blue")
    expect ran.exit_code == 1 and ran.stdout == """
      Card A001_ca82e0ef
        GH010042.MP4
        GH020042.MP4
          in red/A001_ca82e0ef
          damaged: blue/A001_ca82e0ef/GH010042.MP4
          absent: blue/A001_ca82e0ef/GH020042.MP4
          MISSING: a second copy
      AT RISK A001_ca82e0ef: 2 of 2 files not verified on two physical drives
      UNCHECKED red/B001_5d0f3a9c: it has no usable list
      Protected 0 of 1 card.

      """
  })
}

test "one list speaks for a card's folders on every drive" with scenarios {
  with_one_drive(() => {
    write_file(
      "red/B001_5d0f3a9c.xxh64",
      """
        b17bc6085dcfce26  C0001.MP4
        \\381b96c7a2ec1dff  a\\\\b.WAV
        # end 9112cb60141bcfdf

        """,
    )
    write_file("red/B001_5d0f3a9c/C0001.MP4", "wide")
    write_file("blue/B001_5d0f3a9c/C0001.MP4", "wide")
    write_file("red/B001_5d0f3a9c/a\\b.WAV", "sound")
    write_file("blue/B001_5d0f3a9c/a\\b.WAV", "sound")
    write_file(
      "blue/A001_ca82e0ef.xxh64",
      """
        18b637a6d122257e  C0001.MP4
        # end 37daabc5717d2b8d

        """,
    )
    write_file("blue/A001_ca82e0ef/C0001.MP4", "close")
    ran = run_command("--check --internal red --internal blue")
    expect ran.exit_code == 1 and ran.stdout == """
      Card A001_ca82e0ef
        C0001.MP4
          in blue/A001_ca82e0ef
          MISSING: a second copy
      AT RISK A001_ca82e0ef: 1 of 1 file not verified on two physical drives
      Card B001_5d0f3a9c
        C0001.MP4
          in red/B001_5d0f3a9c
          in blue/B001_5d0f3a9c
          MISSING: a second copy
        a\\b.WAV
          in red/B001_5d0f3a9c
          in blue/B001_5d0f3a9c
          MISSING: a second copy
      AT RISK B001_5d0f3a9c: 2 of 2 files not verified on two physical drives
      Protected 0 of 2 cards.

      """
  })
}

test "a list that's cut short or leads outside its folder is ignored" with scenarios {
  with_one_drive(() => {
    write_file(
      "red/A001_ca82e0ef.xxh64",
      """
        b51102faa118defb  GH020042.MP4
        # end 1e208eeb509371f4

        """,
    )
    write_file("red/A001_ca82e0ef/GH010042.MP4", "first part")
    write_file("red/A001_ca82e0ef/GH020042.MP4", "the rest")
    write_file(
      "red/B001_5d0f3a9c.xxh64",
      """
        137c69cb0f1afe32  ../notes.txt
        # end 8052c8de6caf1843

        """,
    )
    write_file("red/B001_5d0f3a9c/C0001.MP4", "wide")
    write_file("red/notes.txt", "mine")
    ran = run_command("--check --internal red")
    expect ran.exit_code == 1 and ran.stdout == """
      UNCHECKED red/A001_ca82e0ef: it has no usable list
      UNCHECKED red/B001_5d0f3a9c: it has no usable list
      Protected 0 of 0 cards.

      """
    expect ran.stderr.contains("damaged list")
  })
}

test "a clip that's intact only in pieces is at risk, but not lost" with scenarios {
  with_one_drive(() => {
    write_file(
      "red/A001_ca82e0ef.xxh64",
      """
        55d6cc3ed7624ab5  GH010042.MP4
        b51102faa118defb  GH020042.MP4
        # end 1e208eeb509371f4

        """,
    )
    write_file("red/A001_ca82e0ef/GH010042.MP4", "first part")
    write_file("red/A001_ca82e0ef/GH020042.MP4", "the rust")
    write_file("red/A001_ca82e0ef~2/GH010042.MP4", "first port")
    write_file("red/A001_ca82e0ef~2/GH020042.MP4", "the rest")
    ran = run_command("--check --internal red")
    expect ran.exit_code == 1 and ran.stdout == """
      Card A001_ca82e0ef
        GH010042.MP4
        GH020042.MP4
          damaged: red/A001_ca82e0ef/GH020042.MP4
          damaged: red/A001_ca82e0ef~2/GH010042.MP4
          MISSING: both copies
      AT RISK A001_ca82e0ef: 2 of 2 files not verified on two physical drives
      Protected 0 of 1 card.

      """
  })
}

test "cards that look alike are checked apart" with scenarios {
  with_one_drive(() => {
    write_file(
      "red/A001_ca82e0ef.xxh64",
      """
        c4bbac7d8a1390a3  C0001.MP4
        # end cbfa361910111710

        """,
    )
    write_file(
      "red/A001_ca82e0ef.2.xxh64",
      """
        b1519ac740c950c4  C0001.MP4
        # end 3f0171432afdf02c

        """,
    )
    write_file("red/A001_ca82e0ef/C0001.MP4", "day one")
    write_file("red/A001_ca82e0ef~2/C0001.MP4", "day two")
    ran = run_command("--check --internal red")
    expect ran.exit_code == 1 and ran.stdout == """
      Card A001_ca82e0ef
        C0001.MP4
          in red/A001_ca82e0ef
          MISSING: a second copy
      AT RISK A001_ca82e0ef: 1 of 1 file not verified on two physical drives
      Card A001_ca82e0ef.2
        C0001.MP4
          in red/A001_ca82e0ef~2
          MISSING: a second copy
      AT RISK A001_ca82e0ef.2: 1 of 1 file not verified on two physical drives
      Protected 0 of 2 cards.

      """
  })
}

test "a check takes no card, and needs a drive" with scenarios {
  with_one_drive(() => {
    write_file("A001/C0001.MP4", "footage")
    write_file("red/notes.txt", "mine")
    ran = run_command(each("A001 --check --internal red", "--check", "--check --to red"))
    expect ran.exit_code == 2 and ran.stdout == ""
  })
}
