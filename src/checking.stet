// Reads stored files, and gives out only the bytes that were uploaded.
//
// A file is read twice. The first reading finds a copy that matches the digest, so that a request
// can be refused before it has sent anything, and notes a checksum of each block. The second tests
// each block before it's used, since the disk may have changed in between.
import error
import io
import sha256
import tasks
import xxh
import ./access
import ./digests { Digest }
import ./shelf
import ./state { database, StoredFile }

const block_bytes = 1 << 18

// A file that a request may read, and the copy to try first.
pub data Wanted { digest: Digest, file: StoredFile }

data Checked { file: StoredFile, checksums: Frozen<List<u64>> }

// Opens the files of one request. It checks each just once, however often it's opened.
pub type Checker { member: Text, checked: Map<Digest, Checked> = Map() }

pub fn Checker.new(member: Str) -> Checker { Checker { member } }

// Fails with 409 if no copy that the member may use is sound, or with 404 if the file has been
// deleted since it was looked up. Once it's open, it can be read to its end even if it's deleted.
pub fn Checker.open(edit self, wanted: Wanted) -> Reader { @check(@copies_of(wanted)) }

// Opens both before it checks either, since that can take a while.
pub fn Checker.open_both(edit self, first: Wanted, second: Wanted) -> (Reader, Reader) {
  (first_copies, second_copies) = (@copies_of(first), @copies_of(second))
  (@check(first_copies), @check(second_copies))
}

fn Checker.copies_of(self, wanted: Wanted) -> Copies {
  file = @checked.get(wanted.digest)?.file else wanted.file
  var copies = Copies { member: @member, digest: wanted.digest, current: file }
  copies.turn_to(file)
  copies
}

fn Checker.check(edit self, take copies: Copies) -> Reader {
  (digest, size) = (copy copies.digest, copies.current.size)
  if not @checked.has(digest) {
    checksums = copies.first_answer(opened => checksums_if_sound(opened, size, digest))
    @checked[digest] = Checked { file: copies.current, checksums: Frozen.of(checksums) }
  }

  Reader { copies, size, checksums: @checked[digest].checksums }
}

// Returns false if the copy is damaged, or can't be read.
pub fn is_sound(file: StoredFile, digest: Digest) -> Bool {
  {
    shelf.open(file) is some(opened) and checksums_if_sound(opened, file.size, digest) is not none
  } catch e {
    Log.line("the stored file {file.id} can't be checked: {e}")
    false
  }
}

fn checksums_if_sound(opened: io.File, size: Size, digest: Digest) -> List<u64>? {
  var hash = sha256.Sha256.new(), checksums = List<u64>()
  for index in 0..size.ceil_div(block_bytes) {
    block = try read_block(opened, size, index)
    hash.add(block)
    checksums.push(xxh.xxh64(block))
  }

  if digests.of(hash) == digest { checksums } else { none }
}

// Returns none if the copy ends too soon.
fn read_block(opened: io.File, size: Size, index: Size) -> List<u8>? {
  if not tasks.yield_now() {
    fail error.new(504, "the request was canceled or ran out of time")
  }

  start = index * block_bytes
  var block = List.filled(min(block_bytes, size - start), u8(0))
  count = opened.read_at(start, edit block) catch e { fail e.no_effect_error() }
  if count == block.size { block } else { none }
}

// A file that has been found sound.
pub type Reader { copies: Copies, size: Size, checksums: Frozen<List<u64>> }

// Returns the chunk that begins at `at`, and moves `at` past it. Returns none at the end.
pub fn Reader.next_at(edit self, edit at: Size) -> List<u8>? {
  if at >= @size { return none }
  (size, index) = (@size, at / block_bytes)
  checksum = @checksums[index]
  var chunk = @copies.first_answer(opened => {
    block = try read_block(opened, size, index)
    if xxh.xxh64(block) == checksum { block } else { none }
  })

  chunk.remove_range(0, at % block_bytes)
  at += chunk.size
  chunk
}

// Passes `add` the bytes from `first` up to but not including `upto`.
pub fn Reader.send(edit self, first: Size, upto: Size, add: fn([u8]) fails error.Error) {
  var at = first
  while at < upto {
    left = upto - at
    add((@next_at(edit at) else panic("the range is inside the file")).first_items(left))
  }
}

// The copies of one file, which are tried in turn.
type Copies {
  member: Text,
  digest: Digest,
  current: StoredFile,
  opened: io.File? = none,
  tried: Set<Text> = Set(),
  failure: error.Error? = none,  // A copy that couldn't be read may yet be sound.
}

fn Copies.turn_to(edit self, file: StoredFile) {
  @current = file
  @tried.add(file.id)
  @opened = shelf.open(file) catch e {
    @failure = e
    none
  }
}

// `attempt` returns none for a damaged copy, and is then given the next.
fn Copies.first_answer<T: Owned>(edit self, attempt: fn(io.File) -> T? fails error.Error) -> T {
  loop {
    if @opened is some(opened) {
      answer = attempt(opened) catch e {
        @failure = e
        none
      }

      if take answer is some(found) { return found }
    }

    // These are looked up afresh, since copies may have come or gone during the request.
    usable = access.usable_copies(database.state(), @member, @digest)
    if usable.is_empty() { fail error.not_found() }
    if @failure is none and usable.has(@current) {
      Log.line("the stored file {@current.id} is damaged")
    }

    next = usable.first_where(file => not @tried.has(file.id))
      else fail @failure else damaged_file(@digest)
    @turn_to(next)
  }
}

fn damaged_file(digest: Digest) -> error.Error {
  error.with_field(error.conflict("is damaged on the disk", code: "damaged_file"), digest)
}
