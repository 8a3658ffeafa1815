// Lets a test hold a large text to what it was, without keeping a copy of it.
import codec
import sha256

pub fn fingerprint(text: Str) -> Text { codec.hex(sha256.sha256(text)[..6]) }
