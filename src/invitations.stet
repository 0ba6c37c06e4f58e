// Invitation codes. Only their hashes are saved, so a copy of the data lets nobody in.
import codec
import sha256

pub type CodeHash = [u8; 32]

pub fn new_code() -> Text { codec.hex(Random.bytes(16)) }

pub fn hash(code: Str) -> CodeHash { sha256.sha256(code) }
