// These tests run the real main with --check, on a simulated machine.
import file_details
import io
import system
import server/scenarios { power_loss, run_command, start_command, write_file }
import ./helpers/archive { Archive, all_drives }
import ./helpers/studio {
  all_files, erased, erased_shots, mount_as, shelve, shot, with_drives, with_one_drive,
}

test "damaged and absent files are reported, and so is a folder with no list" with scenarios {
  with_one_drive(() => {
    write_file(
      "red/A001_ca82e0ef.xxh64",
      """
        55d6cc3ed7624ab5  GH010042.MP4
        b51102faa118defb  GH020042.MP4
        # end 1e208eeb509371f4

        """,
    )
    write_file(
      "blue/A001_ca82e0ef.xxh64",
      """
        55d6cc3ed7624ab5  GH010042.MP4
        b51102faa118defb  GH020042.MP4
        # end 1e208eeb509371f4

        """,
    )
    write_file("red/A001_ca82e0ef/GH010042.MP4", "first part")
    write_file("red/A001_ca82e0ef/GH020042.MP4", "the rest")
    write_file("blue/A001_ca82e0ef/GH010042.MP4", "first pArt")
    write_file("red/B001_5d0f3a9c/C0001.MP4", "older")
    write_file("red/Project/notes.txt", "mine")
    ran = run_command("--check --internal red --internal blue")
    expect ran.exit_code == 1 and ran.stdout == """
      Card A001_ca82e0ef
        GH010042.MP4
        GH020042.MP4
          in red/A001_ca82e0ef
          damaged: blue/A001_ca82e0ef/GH010042.MP4
          absent: blue/A001_ca82e0ef/GH020042.MP4
          MISSING: a second copy
      AT RISK A001_ca82e0ef: 2 of 2 files not verified on two physical drives
      UNCHECKED red/B001_5d0f3a9c: it has no usable list
      Protected 0 of 1 card.

      """
  })
}

test "one list speaks for a card's folders on every drive" with scenarios {
  with_one_drive(() => {
    write_file(
      "red/B001_5d0f3a9c.xxh64",
      """
        b17bc6085dcfce26  C0001.MP4
        \\381b96c7a2ec1dff  a\\\\b.WAV
        # end 9112cb60141bcfdf

        """,
    )
    write_file("red/B001_5d0f3a9c/C0001.MP4", "wide")
    write_file("blue/B001_5d0f3a9c/C0001.MP4", "wide")
    write_file("red/B001_5d0f3a9c/a\\b.WAV", "sound")
    write_file("blue/B001_5d0f3a9c/a\\b.WAV", "sound")
    write_file(
      "blue/A001_ca82e0ef.xxh64",
      """
        18b637a6d122257e  C0001.MP4
        # end 37daabc5717d2b8d

        """,
    )
    write_file("blue/A001_ca82e0ef/C0001.MP4", "close")
    ran = run_command("--check --internal red --internal blue")
    expect ran.exit_code == 1 and ran.stdout == """
      Card A001_ca82e0ef
        C0001.MP4
          in blue/A001_ca82e0ef
          MISSING: a second copy
      AT RISK A001_ca82e0ef: 1 of 1 file not verified on two physical drives
      Card B001_5d0f3a9c
        C0001.MP4
          in red/B001_5d0f3a9c
          in blue/B001_5d0f3a9c
          MISSING: a second copy
        a\\b.WAV
          in red/B001_5d0f3a9c
          in blue/B001_5d0f3a9c
          MISSING: a second copy
      AT RISK B001_5d0f3a9c: 2 of 2 files not verified on two physical drives
      Protected 0 of 2 cards.

      """
  })
}

test "a list that's cut short or leads outside its folder is ignored" with scenarios {
  with_one_drive(() => {
    write_file(
      "red/A001_ca82e0ef.xxh64",
      """
        b51102faa118defb  GH020042.MP4
        # end 1e208eeb509371f4

        """,
    )
    write_file("red/A001_ca82e0ef/GH010042.MP4", "first part")
    write_file("red/A001_ca82e0ef/GH020042.MP4", "the rest")
    write_file(
      "red/B001_5d0f3a9c.xxh64",
      """
        137c69cb0f1afe32  ../notes.txt
        # end 8052c8de6caf1843

        """,
    )
    write_file("red/B001_5d0f3a9c/C0001.MP4", "wide")
    write_file("red/notes.txt", "mine")
    ran = run_command("--check --internal red")
    expect ran.exit_code == 1 and ran.stdout == """
      UNCHECKED red/A001_ca82e0ef: it has no usable list
      UNCHECKED red/B001_5d0f3a9c: it has no usable list
      Protected 0 of 0 cards.

      """
    expect ran.stderr.contains("damaged list")
  })
}

test "a clip that's intact only in pieces is at risk, but not lost" with scenarios {
  with_one_drive(() => {
    write_file(
      "red/A001_ca82e0ef.xxh64",
      """
        55d6cc3ed7624ab5  GH010042.MP4
        b51102faa118defb  GH020042.MP4
        # end 1e208eeb509371f4

        """,
    )
    write_file("red/A001_ca82e0ef/GH010042.MP4", "first part")
    write_file("red/A001_ca82e0ef/GH020042.MP4", "the rust")
    write_file("red/A001_ca82e0ef~2/GH010042.MP4", "first port")
    write_file("red/A001_ca82e0ef~2/GH020042.MP4", "the rest")
    ran = run_command("--check --internal red")
    expect ran.exit_code == 1 and ran.stdout == """
      Card A001_ca82e0ef
        GH010042.MP4
        GH020042.MP4
          damaged: red/A001_ca82e0ef/GH020042.MP4
          damaged: red/A001_ca82e0ef~2/GH010042.MP4
          MISSING: both copies
      AT RISK A001_ca82e0ef: 2 of 2 files not verified on two physical drives
      Protected 0 of 1 card.

      """
  })
}

test "cards that look alike are checked apart" with scenarios {
  with_one_drive(() => {
    write_file(
      "red/A001_ca82e0ef.xxh64",
      """
        c4bbac7d8a1390a3  C0001.MP4
        # end cbfa361910111710

        """,
    )
    write_file(
      "red/A001_ca82e0ef.2.xxh64",
      """
        b1519ac740c950c4  C0001.MP4
        # end 3f0171432afdf02c

        """,
    )
    write_file("red/A001_ca82e0ef/C0001.MP4", "day one")
    write_file("red/A001_ca82e0ef~2/C0001.MP4", "day two")
    ran = run_command("--check --internal red")
    expect ran.exit_code == 1 and ran.stdout == """
      Card A001_ca82e0ef
        C0001.MP4
          in red/A001_ca82e0ef
          MISSING: a second copy
      AT RISK A001_ca82e0ef: 1 of 1 file not verified on two physical drives
      Card A001_ca82e0ef.2
        C0001.MP4
          in red/A001_ca82e0ef~2
          MISSING: a second copy
      AT RISK A001_ca82e0ef.2: 1 of 1 file not verified on two physical drives
      Protected 0 of 2 cards.

      """
  })
}

test "a check takes no card, and needs a drive" with scenarios {
  with_one_drive(() => {
    write_file("A001/C0001.MP4", "footage")
    write_file("red/notes.txt", "mine")
    ran = run_command(each("A001 --check --internal red", "--check", "--check --to red"))
    expect ran.exit_code == 2 and ran.stdout == ""
  })
}

test "whatever the drives hold, a check says what the model does, and changes nothing" (
  held: Archive,
) with scenarios {
  with_drives(() => {
    archive.load_archive(held)
    write_file("red/.offload-unfinished/0.0/0", "half")
    before = all_files()
    ran = run_command("--check {all_drives}")
    expect (ran.exit_code, ran.stdout) == archive.expected_report()
    expect all_files() == before
  })
}

test "a card that has been offloaded is protected, whatever its files are called" with scenarios {
  with_drives(() => {
    for name in [`a\n`, "b\nSAFE TO REUSE", "é", system.decode_file_name([0xc9]), "d/.hidden"] {
      write_file("A/{name}", name)
    }

    expect run_command("A --to red --to blue").exit_code == 0
    ran = run_command("--check --to red --to blue")
    expect ran.exit_code == 0 and not ran.stdout.contains("\nSAFE")
    expect ran.stdout.ends_with("5 files verified on two physical drives\nProtected 1 of 1 card.\n")
  })
}

test "only a drive that's known by --trusted alone gets the caveat" with scenarios {
  with_drives(() => {
    _ = studio.install(:overlay)
    mount_as("share", "nfs4")
    for drive in ["red", "share", "bare"] { shelve(drive) }
    ran = run_command("--check --internal bare --trusted red/ --trusted share")
    expect ran.exit_code == 0 and ran.stdout.starts_with("""
      Card A001_ca82e0ef
        C0001.MP4
          in red/A001_ca82e0ef
          in share/A001_ca82e0ef (a separate drive on your word)
          in bare/A001_ca82e0ef
        DCIM/GH010042.MP4
      """)
  })
}

test "a protected card isn't enough if a drive is left out or a folder is unchecked"
    with scenarios {
  with_drives(() => {
    for drive in ["red", "blue"] { shelve(drive) }
    write_file("green/B001_5d0f3a9c~2/C0001.MP4", "older")
    more = each("unplugged", "red/.", "green")
    ran = run_command("--check --to red --to blue --to {more}")
    expect ran.exit_code == 1 and ran.stdout.ends_with("\nProtected 1 of 1 card.\n")
    expect ran.stderr.contains("{more} is left out") == (more != "green")
  })
}

test "a damaged list prevents exit 0, unless a given drive has a usable one of its name"
    with scenarios {
  with_drives(() => {
    for drive in ["red", "blue"] { shelve(drive) }
    command = "{each("--check", "--repair")} --to green --to red --to blue"
    sound = run_command(command)
    name = each(erased, "A001_ca82e0ef.2", "Untitled_ca82e0ef", "B001_5d0f3a9c", "mine")
    write_file("green/{name}.xxh64", "torn")
    shelve("red2", name)

    ran = run_command(command)
    expect sound.exit_code == 0 and ran.exit_code == if name == erased { 0 } else { 1 }
    expect ran.stdout == sound.stdout
    expect ran.stderr.contains("green/{name}.xxh64 is ignored: damaged list")
  })
}

test "a card with only damaged lists doesn't pass behind one that looks like it" with scenarios {
  with_drives(() => {
    twin = [shot("", [("C0001.MP4", "two")])]
    for drive in ["red", "blue"] {
      shelve(drive)
      write_file("{drive}/{erased}~2/C0001.MP4", "two")
      write_file("{drive}/{erased}.2.xxh64", studio.list_of(twin).upper_ascii())
    }

    ran = run_command("{each("--check", "--repair")} --to red --to blue")
    expect ran.exit_code == 1 and ran.stdout.ends_with("\nProtected 1 of 1 card.\n")
  })
}

test "drives with no card don't pass a check" with scenarios {
  with_drives(() => {
    ran = run_command("--check --to red --to blue")
    expect ran.exit_code == 1 and ran.stdout == "Protected 0 of 0 cards.\n"
  })
}

test "a check whose report is lost exits with 3" with scenarios {
  with_drives(() => {
    for drive in ["red", "blue"] { shelve(drive) }
    checker = start_command("--check --to red --to blue")
    checker.close_output()
    expect checker.wait_for_exit(1m) == 3
  })
}

test "what can't be read, or isn't a file on that drive, is damaged" with scenarios {
  with_drives(() => {
    for drive in ["red", "blue"] { shelve(drive) }
    path = "blue/{erased}/DCIM/GH020042.MP4"
    match each("closed", "link", "folder", "inner mount") {
      "closed" => file_details.chmod(system.any_path(path), 0)
      "link" => {
        io.remove(system.any_path(path))
        file_details.make_symlink(
          "/here/red/A001_ca82e0ef/DCIM/GH020042.MP4",
          system.any_path(path),
        )
      }
      "folder" => {
        io.remove(system.any_path(path))
        write_file("{path}/inner", "the rest")
      }
      else => studio.mount("blue/{erased}/DCIM")
    }

    ran = run_command("--check --to red --to blue")
    expect ran.exit_code == 1 and ran.stdout.contains("\n    damaged: {path}\n")
  })
}

test "a check works on drives that refuse every sync" with scenarios {
  with_drives(() => {
    for drive in ["red", "blue"] { shelve(drive) }
    refusal = each(system.FsError.read_only, system.FsError.invalid)
    for _ in 0..14 { Disk.sync_yielding.answer_next(:failed(refusal)) }
    expect run_command("--check --to red --to blue").exit_code == 0
  })
}

test "a copy that was only in memory survives a power cut once it's called protected"
    with scenarios {
  with_drives(() => {
    shelve("red")
    for (path, contents) in erased_shots().flat_map(clip => clip.files) {
      io.make_folders("blue/{erased}/DCIM", durable: false)
      io.save(system.any_path("blue/{erased}/{path}"), contents, durable: false)
    }

    expect run_command("--check --to red --to blue").exit_code == 0
    power_loss()
    expect erased_shots().all(clip => archive.physical_copies(clip) == 2)
  })
}

test "whatever fails, a check changes nothing, and protects no card wrongly" with scenarios {
  with_drives(() => {
    for drive in ["red", "red2", "blue"] { shelve(drive) }
    write_file("blue/{erased}/DCIM/GH020042.MP4", "the rust")
    before = all_files()
    ran = simulate(() => run_command("--check --to red --to red2 --to blue"))
    expect ran.exit_code != 0 and not ran.stdout.contains("PROTECTED")
    expect all_files() == before
  })
}

test "Sony's sidecars are checked with their clip" with scenarios {
  with_one_drive(() => {
    write_file(
      "red/A001_ca82e0ef.xxh64",
      """
        3ee71187c1829864  Audio/CAM01.WAV
        dfa70fbc1a6e3952  Audio/CAM02.WAV
        044d6db004d79b28  Clip/A001C001_270108AB/A001C001_270108AB.mxf
        a16408e010525fa4  Clip/A001C001_270108AB/A001C001_270108ABM01.xml
        15fda9420e25629e  Clip/A001C001_270108AB/A001C001_270108ABR01.bim
        1a95c8df5748bd52  XDROOT/Clip/C0001.MXF
        57beba603fd5db8e  XDROOT/Clip/C0001M01.XML
        39c3894a2f194470  XDROOT/Clip/C0001R01.BIM
        158c93a159c49680  XDROOT/Clip/C0002.MXF
        034dd7926445e125  XDROOT/Clip/C0002R01.BIM
        898a56a428ccefef  XDROOT/Sub/C0001S03.MP4
        # end 67246b2d629c1be9

        """,
    )
    write_file("red/A001_ca82e0ef/Audio/CAM01.WAV", "file 0")
    write_file("red/A001_ca82e0ef/Audio/CAM02.WAV", "file 1")
    write_file("red/A001_ca82e0ef/Clip/A001C001_270108AB/A001C001_270108AB.mxf", "file 2")
    write_file("red/A001_ca82e0ef/Clip/A001C001_270108AB/A001C001_270108ABM01.xml", "file 3")
    write_file("red/A001_ca82e0ef/Clip/A001C001_270108AB/A001C001_270108ABR01.bim", "file 4")
    write_file("red/A001_ca82e0ef/XDROOT/Clip/C0001.MXF", "file 5")
    write_file("red/A001_ca82e0ef/XDROOT/Clip/C0001M01.XML", "file 6")
    write_file("red/A001_ca82e0ef/XDROOT/Clip/C0001R01.BIM", "file 7")
    write_file("red/A001_ca82e0ef/XDROOT/Sub/C0001S03.MP4", "file 8")
    write_file("red/A001_ca82e0ef/XDROOT/Clip/C0002.MXF", "file 9")
    write_file("red/A001_ca82e0ef/XDROOT/Clip/C0002R01.BIM", "file 10")
    ran = run_command("--check --internal red")
    expect ran.exit_code == 1 and ran.stdout == """
      Card A001_ca82e0ef
        Audio/CAM01.WAV
          in red/A001_ca82e0ef
          MISSING: a second copy
        Audio/CAM02.WAV
          in red/A001_ca82e0ef
          MISSING: a second copy
        Clip/A001C001_270108AB/A001C001_270108AB.mxf
        Clip/A001C001_270108AB/A001C001_270108ABM01.xml
        Clip/A001C001_270108AB/A001C001_270108ABR01.bim
          in red/A001_ca82e0ef
          MISSING: a second copy
        XDROOT/Clip/C0001.MXF
        XDROOT/Clip/C0001M01.XML
        XDROOT/Clip/C0001R01.BIM
        XDROOT/Sub/C0001S03.MP4
          in red/A001_ca82e0ef
          MISSING: a second copy
        XDROOT/Clip/C0002.MXF
        XDROOT/Clip/C0002R01.BIM
          in red/A001_ca82e0ef
          MISSING: a second copy
      AT RISK A001_ca82e0ef: 11 of 11 files not verified on two physical drives
      Protected 0 of 1 card.

      """
  })
}

test "a clip's parts and frames are checked together" with scenarios {
  with_one_drive(() => {
    write_file(
      "red/A001_ca82e0ef.xxh64",
      """
        3ee71187c1829864  A001.RDM/A001_C001.RDC/A001_C001.RMD
        dfa70fbc1a6e3952  A001.RDM/A001_C001.RDC/A001_C001_001.R3D
        044d6db004d79b28  B001_C001/B001_C001_000001.dng
        a16408e010525fa4  B001_C001/B001_C001_000002.dng
        15fda9420e25629e  C001C002_001.mov
        1a95c8df5748bd52  C001C002_002.mov
        57beba603fd5db8e  MVI_001.MOV
        39c3894a2f194470  MVI_002.MOV
        # end 7bdacb75e0629594

        """,
    )
    write_file("red/A001_ca82e0ef/A001.RDM/A001_C001.RDC/A001_C001.RMD", "file 0")
    write_file("red/A001_ca82e0ef/A001.RDM/A001_C001.RDC/A001_C001_001.R3D", "file 1")
    write_file("red/A001_ca82e0ef/B001_C001/B001_C001_000001.dng", "file 2")
    write_file("red/A001_ca82e0ef/B001_C001/B001_C001_000002.dng", "file 3")
    write_file("red/A001_ca82e0ef/C001C002_001.mov", "file 4")
    write_file("red/A001_ca82e0ef/C001C002_002.mov", "file 5")
    write_file("red/A001_ca82e0ef/MVI_001.MOV", "file 6")
    write_file("red/A001_ca82e0ef/MVI_002.MOV", "file 7")
    ran = run_command("--check --internal red")
    expect ran.exit_code == 1 and ran.stdout == """
      Card A001_ca82e0ef
        A001.RDM/A001_C001.RDC/A001_C001.RMD
        A001.RDM/A001_C001.RDC/A001_C001_001.R3D
          in red/A001_ca82e0ef
          MISSING: a second copy
        B001_C001/B001_C001_000001.dng
        B001_C001/B001_C001_000002.dng
          in red/A001_ca82e0ef
          MISSING: a second copy
        C001C002_001.mov
        C001C002_002.mov
          in red/A001_ca82e0ef
          MISSING: a second copy
        MVI_001.MOV
          in red/A001_ca82e0ef
          MISSING: a second copy
        MVI_002.MOV
          in red/A001_ca82e0ef
          MISSING: a second copy
      AT RISK A001_ca82e0ef: 8 of 8 files not verified on two physical drives
      Protected 0 of 1 card.

      """
  })
}

test "a folder in a file's place is damaged, and a drive is checked once" with scenarios {
  with_one_drive(() => {
    write_file(
      "red/A001_ca82e0ef.xxh64",
      """
        363b02a42408a1f6  C0001.MP4
        c3d9ab4fecf4448b  C0002.MP4
        # end 9f08ee901ccdcddc

        """,
    )
    write_file("red/A001_ca82e0ef/C0001.MP4/inner", "one")
    write_file("red/A001_ca82e0ef/C0002.MP4", "two")
    ran = run_command("--check --internal red --internal ./red")
    expect ran.stderr.contains("./red is left out")
    expect ran.exit_code == 1 and ran.stdout == """
      Card A001_ca82e0ef
        C0001.MP4
          damaged: red/A001_ca82e0ef/C0001.MP4
          MISSING: both copies
        C0002.MP4
          in red/A001_ca82e0ef
          MISSING: a second copy
      LOST A001_ca82e0ef: 1 of 2 files with no good copy
      Protected 0 of 1 card.

      """
  })
}

test "a check looks only at the top of each folder" with scenarios {
  with_one_drive(() => {
    write_file(
      "red/Day2/A001_ca82e0ef.xxh64",
      "363b02a42408a1f6  C0001.MP4\n# end 3e29263e4c44df48\n",
    )
    write_file("red/Day2/A001_ca82e0ef/C0001.MP4", "one")
    write_file("red/Edit_20270108/cut.txt", "mine")
    ran = run_command("--check --internal red")
    expect ran.exit_code == 1 and ran.stdout == """
      UNCHECKED red/Edit_20270108: it has no usable list
      Protected 0 of 0 cards.

      """
  })
}

test "a file that changes while a check reads it is damaged, even if it gives the right hash"
    with scenarios {
  path: Path = "red/A001_ca82e0ef/C1.MOV"
  with_drives(
    () => if Exec.spawn.calls.size > 1 { io.open_to_write(path).write_at(0, "take") },
    () => {
      studio.shelve_takes("red", 1)
      ran = run_command("--check --to red")
      expect ran.stderr.contains("changed") and ran.stdout.contains("damaged: {path.display()}\n")
    },
  )
}
