// Which of the folders that an offload is given are used, and which count as separate drives.
import file_details
import io
import system
import server/scenarios { CommandResult, main_host, run_command, write_file }
import ./helpers/studio { add_partition, files_in, is_cleared, list_mount, mount_as, number_at }
import ./helpers/usual_card { long_take, short_take, with_card }

test "two partitions of one drive don't clear a card" with scenarios {
  with_card(() => {
    run = run_command("A001 --to red --to red2")
    expect run.exit_code == 1
    expect run.stdout.ends_with("""
      DO NOT ERASE A001: 3 of 3 files not verified on two physical drives
      Cleared 0 of 1 card. Keep A001

      """)

    expect long_take.holders() == ["red"]
  })
}

test "two namespaces clear a card just if they're on different NVMe drives" with scenarios {
  with_card(() => {
    (second, exit_code) = each(("nvme0n2", 1), ("nvme1n1", 0))
    for name in ["nvme0n1", second] {
      studio.mount(name)
      controller = system.any_path("/sys/devices/nvme/{name.cut_last('n').0}")
      write_file("{controller}/model", "")
      write_file("/sys/block/{name}/dev", number_at(name))
      file_details.make_symlink(controller, "/sys/block/{name}/device")
    }

    run = run_command("A001 --to nvme0n1 --to {second}")
    expect run.exit_code == exit_code and not run.stderr.contains("left out")
    expect is_cleared(run.stdout, "A001") == (exit_code == 0)
  })
}

test "the editor's word counts only where Linux can't tell, and is shown" with scenarios {
  with_card(() => {
    expect run_command("A001 --to red --trusted red2").exit_code == 1

    main_host().edit_disk(disk => {
      disk.folders["share"] = true
      disk.mount("share")
    })

    expect run_command("A001 --to red --to share").exit_code == 1
    run = run_command("A001 --to red --trusted share")
    expect run.exit_code == 0
    expect run.stdout.contains("in share/A001_ca82e0ef (a separate drive on your word)\n")
  })
}

// What's said of a folder on the system's drive that wasn't given with --internal.
fn system_notice(folder: Str) -> Text {
  "offload: {folder} is left out: it's on the system's own drive, so check that its drive is "
    + "mounted. To use it anyway, give it with --internal\n"
}

test "a bare mount point doesn't clear a card" with scenarios {
  with_card(() => {
    add_partition("own", "root", number_at("/"))
    list_mount(number_at("/"), "/", "ext4")
    io.make_folders("bare")
    run = run_command("A001 --trusted red {each("--to", "--trusted")} bare")
    expect run.exit_code == 1 and run.stderr.starts_with(system_notice("bare"))
    expect files_in("bare").is_empty() and long_take.holders() == ["red"]
  })
}

test "however Linux is installed, a folder on its drive is left out, untouched" with scenarios {
  with_card(() => {
    folder = each(studio.install(each(studio.Install.all)))
    mount_as("share", "nfs4")
    write_file("{folder}/.offload-unfinished/0.0/0", "half")
    file_details.make_symlink(system.any_path("/here/{folder}"), "blue/link")
    name = each(folder, "blue/link")
    run = run_command("A001 {each("--to", "--trusted")} {name} --to red --trusted share")
    expect run.stderr.starts_with(system_notice(name))
    expect files_in(folder) == ["{folder}/.offload-unfinished/0.0/0"]
    expect run.exit_code == 0 and files_in("red").size == 3 + 1 and files_in("share").size == 3 + 1
  })
}

test "a copy that's already on the system's drive doesn't count" with scenarios {
  with_card(() => {
    folder = each(studio.install(each(studio.Install.all)))
    for clip in [long_take, short_take] { clip.on("{folder}/A001_ca82e0ef").load() }
    expect run_command("A001 --to red --trusted {folder}").exit_code == 1
  })
}

test "being on the system's drive comes before any other reason" with scenarios {
  with_card(() => {
    _ = studio.install(each(studio.Install.ext4, studio.Install.btrfs))
    _lock = io.lock("bare/")
    file_details.make_folder("closed", 0)
    name = each("A001/DCIM", ".", "bare", "closed")
    run = run_command("A001 {each("--to", "--trusted")} {name}")
    expect run.exit_code == 2 and run.stderr.starts_with(system_notice(name))
  })
}

test "with --internal the system's drive counts, but only as one drive" with scenarios {
  with_card(() => {
    folder = each(studio.install(each(studio.Install.all)))
    expect run_command("A001 --internal {folder} --internal bare").exit_code == 1
    run = run_command("A001 --internal {folder} {each("--to", "--trusted")} red")
    expect run.exit_code == 0 and files_in(folder).size == 3 + 1
    expect run.stdout.contains("    in red/A001_ca82e0ef\n    in {folder}/A001_ca82e0ef")
  })
}

test "--internal speaks for no other folder, and for no unknown drive" with scenarios {
  with_card(() => {
    _ = studio.install(:ext4)
    mount_as("share", "nfs4")
    run = run_command("A001 --internal share --internal data --internal red --to bare")
    expect run.stderr.starts_with(
      system_notice("bare") + "offload: share is left out: its physical drive is unknown"
    )
    expect run.exit_code == 0 and files_in("data").size == 3 + 1 and files_in("red").size == 3 + 1
  })
}

test "on the root file system, a run needs --internal, which can't be inside a card"
    with scenarios {
  with_card(() => {
    _ = studio.install(each(studio.Install.all))
    for folder in ["nas", "A001/backup"] { write_file("{folder}/notes.txt", "mine") }
    for (options, word) in [
      ("--to bare", "--internal"),
      ("--trusted bare --trusted nas", "mounted"),
      ("--internal A001/backup", "inside"),
      ("--to A001/backup", "--internal"),
    ] {
      run = run_command("A001 {options}")
      expect run.exit_code == 2 and run.stdout == "" and run.stderr.contains(word)
    }

    stdout = """
      Card nope
        problem: the card can't be listed: "nope": no such file or folder
      DO NOT ERASE nope: it may hold files that weren't copied
      Cleared 0 of 1 card. Keep nope

      """
    expect run_command("nope --to bare --internal nas")
      == CommandResult { exit_code: 1, stdout, stderr: system_notice("bare") }

    write_file("E/.offload-unfinished/0.0/0", "half")
    expect run_command("nope --internal E") == CommandResult { exit_code: 1, stdout }
    expect files_in("E").is_empty()
  })
}

// Mounts a file system at /run, with a bare mount point on it.
fn mount_run(format: Str) {
  studio.mount("/run")
  list_mount(number_at("/run"), "/run", format)
  io.make_folders("/run/media/bare")
}

test "a folder in memory at /run is left out, untouched, however it's given" with scenarios {
  with_card(() => {
    mount_run(each("tmpfs", "ramfs"))
    write_file("/run/media/bare/.offload-unfinished/0.0/0", "half")
    file_details.make_symlink("/run/media/bare", "link")
    file_details.make_folder("/run/media/closed", 0)
    name = each("/run", "/run/media/bare", "link", "/run/media/closed")
    run = run_command("A001 --to red {each("--to", "--trusted", "--internal")} {name}")
    expect run.exit_code == 1
      and run.stderr.starts_with(
        "offload: {name} is left out: it's in memory, under /run, so check that its drive is mounted\n"
      )
    expect files_in("/run") == ["/run/media/bare/.offload-unfinished/0.0/0"]
  })
}

test "the editor's word still counts below /run, and where /run isn't in memory" with scenarios {
  with_card(() => {
    is_mounted = each(true, false)
    mount_run(if is_mounted { "tmpfs" } else { "nfs4" })
    if is_mounted {
      studio.mount("/run/media/bare")
      list_mount(number_at("/run/media/bare"), "/run/media/bare", each("tmpfs", "exfat"))
    }

    expect run_command("A001 --to red --trusted /run/media/bare").exit_code == 0
  })
}

test "a drive on any of the cards is left out" with scenarios {
  with_card(() => {
    long_take.on("red/B001").load()
    run = run_command("{each("A001 red/B001", "red/B001 A001")} --to red2 --to blue")
    expect run.exit_code == 1 and not is_cleared(run.stdout, "red/B001")
    expect run.stderr.contains("red2 is left out") and files_in("red2").is_empty()
  })
}
