const sample = """
  b17bc6085dcfce26  C0001.MP4
  \\381b96c7a2ec1dff  a\\\\b.WAV
  # end 9112cb60141bcfdf

  """

fn sample_entries() -> List<Entry> {
  [
    Entry { path: "C0001.MP4", digest: xxh.xxh64("wide") },
    Entry { path: `a\b.WAV`, digest: xxh.xxh64("sound") },
  ]
}

expect encode(sample_entries().reversed()) == sample
expect decode(sample) == sample_entries()

// Adds the last line.
fn ended(lines: [u8]) -> List<u8> { concat([lines, "# end {xxh.xxh64(lines).hex(16)}\n"]) }

test "a path keeps its own bytes, apart from backslashes and newlines" {
  paths: List<Text> = [system.decode_file_name([0xc9]), "é\r", "a\n\\n"]
  expect encode(paths.map(path => Entry { path, digest: 1 })) == ended(concat([
    `\0000000000000001  a\n\\n`,
    "\n0000000000000001  é\r\n0000000000000001  ",
    [0xc9, '\n'],
  ]))
}

const awkward: [u8] = ['\\', '\n', 'n', ' ', '#', '\r', 0xc9, 0xff]
type Awkward = Int where 0 <= it < 8

test "any names read back as they were written" (files: List<(List<Awkward>, List<u8>, Digest)>) {
  var digests = Map<Text, Digest>()
  digests["first"] = 0
  for (start, rest, digest) in files {
    name = start.map(at => awkward[at]) + rest.filter(byte => byte != 0 and byte != '/')
    digests["{system.decode_file_name(name)}x"] = digest
  }

  entries = digests.map((path, digest) => Entry { path, digest }).sorted_by(entry => entry.path[..])
  expect decode(encode(entries)) == entries
}

test "a list that's cut short, added to or changed in any byte is damaged" {
  for at in 0..sample.size {
    expect decode(sample.bytes[..at]) is none
    for bit in 0..8 {
      var changed = copy sample.bytes
      changed[at] ^= 1 << bit
      expect decode(changed) is none
    }
  }

  for more in ["\n", "x", sample] { expect decode(concat([sample, more])) is none }
}

test "a list that breaks the form is damaged, even if its last line is right" {
  hash = "00000000000000ab"
  expect decode(ended("{hash}  a\n{hash}  b\n")) is not none
  for lines in [
    "",
    "\n",
    "{hash}  b\n{hash}  a\n",
    "{hash}  a\n{hash}  a\n",
    "{hash} a\n",
    "{hash.upper_ascii()}  a\n",
    "ab  a\n",
    "1{hash}  a\n",
    "\\{hash}  a\n",
    "{hash}  a\\\\b\n",
    "\\{hash}  a\\t\n",
    "\\{hash}  a\\\n",
    "{hash}  a\n# note\n",
  ] {
    expect decode(ended(lines)) is none
  }
}

test "a list that leads outside its folder, or to no file, is damaged" {
  path = each("../a", "a/../../b", "a/..", "/etc/passwd", "", ".", "./a", "a/", "a//b", "a\u{0}")
  expect decode(encode([Entry { path, digest: 1 }])) is none
}
