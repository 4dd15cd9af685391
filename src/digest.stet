import codec
import sha256

// Stands for any bytes in a file's name. Saved files are named by it, so it mustn't change.
pub fn digest(contents: [u8]) -> Text { codec.hex(sha256.sha256(contents)[..16]) }
