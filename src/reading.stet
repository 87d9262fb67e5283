// Reads a file in chunks, and hashes it on the way.
import exec
import io
import xxh
import ./waiting { limit_silence, unless_hung, repeat_if_paused }

pub const chunk_size = 1 << 20

pub type Chunk = Frozen<List<u8>>

// An XXH64 hash, as other offload tools use. It detects damage, and not forgery.
pub type Digest = u64

pub type Reader { file: io.File, size: Size, at: Size = 0, hash: xxh.Xxh64 }

// Fails with `changed` unless the file has this size.
pub fn Reader.open(folder: io.Folder, path: Str, size: Size) -> Reader {
  claim if succeeds {
    io.Folder.open(folder, path) returned result.file
      and result.size == size
      and result.at == 0
      and result.hash.is_new(0)
  }

  reader = Reader { file: unless_hung(() => folder.open(path)), size, hash: xxh.Xxh64.new() }
  if reader.stat().size != size { fail folder.error(path, :changed) }
  reader
}

// Returns none at the end.
pub fn Reader.next(edit self) -> Chunk? {
  // Each chunk is the next part of the file, and all of it is hashed.
  claim if succeeds and result is some(chunk) {
    @at == old @at + chunk.value.size
      and @hash.is_after_add(old @hash, chunk.value)
      and io.File.read_exact(@file, old @at) returned some(chunk.value)
  }

  count = min(chunk_size, @size - @at)
  if count == 0 { return none }
  bytes = unless_hung(() => @file.read_exact(@at, count) else fail @file.error(:changed))
  @hash.add(bytes)
  @at += count
  Frozen.of(bytes)
}

pub fn Reader.digest(self) -> Digest {
  require @at == @size

  @hash.digest()
}

pub fn Reader.stat(self) -> io.Stat {
  claim if succeeds { io.File.stat(@file) returned result }

  unless_hung(() => @file.stat())
}

pub data StillCached { reason: Text }

StillCached is Shown {
  fn text(self) -> Text {
    "dd couldn't drop it from memory, so it can't be read back: {@reason}"
  }
}

// dd didn't end within `max_silence`, which may or may not be the drive's fault.
pub data DdHung {}

DdHung is Shown {
  fn text(self) -> Text { StillCached { reason: "it timed out" }.text() }
}

// Has Linux forget a synced file's contents, so that they're read from the drive itself. Stet has
// no call for that, but GNU dd makes one on its input when it's told to copy nothing.
pub fn Reader.bypass_cache(self) {
  // dd is given this file, and has to succeed.
  claim before exec.run(_, start, _) {
    any Exec.from_file(handle, _) returned :ok(conn) {
      handle == @file.handle and start.input == :conn(conn.id())
    }
  }

  claim if succeeds {
    any exec.run(_, _, _) returned run { run.output_if_ok() is not none }
  }

  run = limit_silence(() => repeat_if_paused(() => @run_dd())) catch exec.RunError(e) {
    if e.reason is :canceled { fail DdHung {} }
    fail StillCached { reason: "{e}" }
  }

  if run.output_if_ok() is none { fail StillCached { reason: "it has to be GNU's dd" } }
}

fn Reader.run_dd(self) -> exec.RunResult {
  input = match Exec.from_file(@file.handle, 0) {
    :ok(conn) => conn
    :failed(reason) => fail @file.error(reason)
  }

  start = exec.Start { input: :conn(input.id()), input_permit: exec.any_input() }
  exec.run("dd iflag=nocache count=0 status=none", start)
}
