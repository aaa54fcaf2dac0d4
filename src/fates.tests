// What the server's disk may do to a stored copy.
import server/scenarios { remove_file, write_file }
import ./clients { path_on_disk }

// Where in a file, in tenths of the way from its first byte to its last.
pub type Tenths = Int where 0 <= it <= 10

pub type Fate = intact | lost | changed(Tenths) | cut_short(Tenths) | added_to | overwritten(Text)

// Returns whether the copy is still sound.
pub fn befall(path: Str, contents: Str, fate: Fate) -> Bool {
  var bytes = copy contents.bytes
  last = max(bytes.size - 1, 0)
  match fate {
    :intact => {}
    :lost => {
      remove_file(path)
      return false
    }
    :changed(place) => if not bytes.is_empty() { bytes[last * place / 10] ^= 1 }
    :cut_short(place) => bytes.truncate(last * place / 10)
    :added_to => bytes.push('0')
    :overwritten(other) => bytes = copy other.bytes
  }

  write_file(path, bytes)
  bytes == contents.bytes
}

// The disk has to have just one copy of the contents.
pub fn befall_only_copy(contents: Str, fate: Fate) {
  _ = befall(path_on_disk(contents), contents, fate)
}
