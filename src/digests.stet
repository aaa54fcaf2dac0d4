// A file is known by the SHA-256 of its bytes, so two files match exactly when their digests do.
import codec
import sha256

pub type Digest = Text where is_digest(it), "must be a SHA-256 digest, as 64 lower-case hex digits"

pub fn is_digest(text: Str) -> Bool {
  text.size == 64 and text.bytes.all(byte => byte is '0'..='9' | 'a'..='f')
}

pub fn of(hash: sha256.Sha256) -> Digest {
  Digest.of(codec.hex(hash.digest())) else panic("hex is in lower case")
}
