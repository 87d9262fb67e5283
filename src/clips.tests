import system

fn file(path: Str, size: Size = 1) -> CardFile {
  CardFile { path, size, modified: system.FileTime.from_seconds(0) }
}

fn grouped(files: [CardFile]) -> List<Text> {
  group(files).map(clip => clip.files.map(member => member.path).join(" "))
}

// Each item has one clip's paths, with spaces between them.
fn expect_clips(clips: [Text]) {
  paths = clips.flat_map(clip => clip.words().map(path => copy path)).sorted()
  expect grouped(paths.map(path => file(path))) == clips
}

test "clips with numbers of their own stay apart" {
  expect_clips(["DJI_0001.MP4", "DJI_0002.MP4", "MVI_001.MOV", "MVI_002.MOV"])
  expect_clips(["A001_0824_C001.braw A001_0824_C001.sidecar", "A001_0824_C002.braw"])
}

test "clips with the same name in two folders stay apart" {
  expect_clips(["100CANON/MVI_0001.MOV 100CANON/MVI_0001.THM", "101CANON/MVI_0001.MOV"])
}

test "GoPro chapters" {
  expect_clips(["100/GH010042.MP4 100/GL010042.LRV 101/GH020042.MP4", "100/GH010043.MP4"])
  expect_clips(["GOPR0007.MP4 GP010007.MP4", "GOPR0008.MP4"])
}

test "Sony's sidecars, proxies and thumbnails" {
  expect_clips([
    "M4/CLIP/C0001.MP4 M4/CLIP/C0001M01.XML M4/SUB/C0001S03.MP4 M4/THMBNL/C0001T01.JPG",
    "M4/CLIP/C0002.MP4",
  ])
}

test "whatever the folder and the name, a sidecar is of its file's clip" {
  folder = each("", "Clip/", "XDROOT/Clip/", "Clip/X/", "Sub/", "AA0001/", "Sound/")
  stem = each("X", "C0001", "A001C001_270108AB", "A1_001", "GH010042", "AA000101", "é")
  (extension, mark) = (each("MXF", "dng"), each("M01", "R01", "m99", "r00"))
  paths: List<Text> = ["{folder}{stem}.{extension}", "{folder}{stem.lower_ascii()}{mark}.BIM"]
  expect group(paths.sorted().map(path => file(path))).size == 1
}

test "a name that only ends like a sidecar's joins nothing" {
  expect_clips(["CAM01.WAV", "CAM02.WAV"])
  expect_clips(["A/X.MXF", "B/XM01.XML"])
  expect_clips(["X.MXF", "XM001.XML", "XM1.XML", "XMA1.XML", "XN01.XML"])
  expect_clips(["A1M01.XML", "A1_001.MOV"])
  expect_clips([".DS_Store", "M01.WAV", "R01.WAV"])
}

test "a sidecar's own sidecars and namesakes come with it" {
  expect_clips(["X.MXF XM01.WAV XM01.XML XM01R01.BIM"])
  expect_clips(["Clip/C1.MXF Clip/C1R01.BIM Sub/C1S03.MP4 Sub/C1S03M01.XML"])
}

test "M and R join a file beside them, and M, S and T join files across Sony's folders" {
  letter = each("M", "R", "S", "T")
  expect (group([file("A/C1.MXF"), file("A/C1{letter}01.X")]).size == 1) == (letter is "M" | "R")
  expect (group([file("Clip/C1.MXF"), file("Sub/C1{letter}01.X")]).size == 1) == (letter != "R")
}

test "numbered parts" {
  expect_clips(["A001C002.wav A001C002_001.mov A001C002_002.mov", "A001C003_001.mov"])
  expect_clips(["AA0001/AA0001.CIF AA0001/AA000101.MXF AA0001/AA000102.MXF", "AA0002/AA000201.MXF"])
}

test "frames" {
  expect_clips(["A1/A1.wav A1/A1_000000.dng A1/A1_000001.dng", "A2/A2.0001.ari A2/A2.0002.ari"])
}

test "a file goes with another of its name, even if only one of them looks like a frame or a part" {
  expect_clips(["DJI_0001.DNG DJI_0001.JPG"])
  expect_clips(["A1_000000.dng A1_000000.xmp A1_000001.dng A1_000001.xmp"])
  expect_clips(["A1_01.wav A1_01_000000.dng A1_01_000001.dng"])
  expect_clips(["A1_01.wav A1_01_001.mov A1_01_002.mov"])
}

test "folders that can't be divided" {
  expect_clips(["R.RDM/A.RDC/A.RMD R.RDM/A.RDC/B_001.R3D", "R.RDM/B.RDC/B_001.R3D"])
  expect_clips(["AVCHD/BDMV/INDEX.BDM AVCHD/BDMV/STREAM/00000.MTS AVCHD/BDMV/STREAM/00001.MTS"])
}

test "a file at FAT's limit is continued by the next of its kind" {
  files = [
    file("MVI_0001.MOV", 4_290_000_000),
    file("MVI_0001.THM"),
    file("MVI_0002.MOV", 4_290_000_000),
    file("MVI_0003.MOV"),
    file("MVI_0003.THM"),
    file("MVI_0004.MOV", 9_000_000_000),
    file("MVI_0005.MOV"),
  ]

  expect grouped(files) == [
    "MVI_0001.MOV MVI_0001.THM MVI_0002.MOV MVI_0003.MOV MVI_0003.THM",
    "MVI_0004.MOV",
    "MVI_0005.MOV",
  ]
}

test "a take that's split at FAT's limit can run on into the camera's next folder" {
  files = [file("DCIM/100MEDIA/DJI_0999.MP4", 4_000_000_000), file("DCIM/101MEDIA/DJI_0001.MP4")]
  expect group(files).size == 1
}

// For each file that a camera writes, whether it ends a take, and whether it fills its folder.
type Recording = List<(Bool, Bool)> where it.size < 100

test "wherever a camera starts a new folder, its takes are the clips" (recording: Recording) {
  var files = List<CardFile>(), takes = List<List<Text>>(), folder = 100, number = 1
  var is_new_take = true
  for (ends_take, fills_folder) in recording {
    path = "DCIM/{folder}CANON/MVI_{number.zero_pad(4)}.MOV"
    files.push(file(path, if ends_take { 1000 } else { 4_290_000_000 }))
    if is_new_take { takes.push([]) }
    takes[takes.size - 1].push(path)
    is_new_take = ends_take
    if fills_folder { folder += 1 }
    number = if fills_folder { 1 } else { number + 1 }
  }

  expect grouped(files) == takes.map(paths => paths.join(" "))
}

test "whatever the names, each file is in exactly one clip" (names: List<(Text, Bool)>) {
  files = names.sorted().map(((path, is_full)) => file(path, if is_full { 1 << 32 } else { 1 }))
  members = group(files).flat_map(clip => clip.files)
  expect members.sorted_by(member => (member.path[..], member.size)) == files
}
