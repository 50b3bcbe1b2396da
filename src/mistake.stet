// Reporting what's wrong in an input file.
import json { Json }

// Something that's wrong in an input file, so that no output can be trusted.
pub data Mistake { message: Text }

// Reads JSON strictly, since a misspelled field that was skipped could lose a credit.
pub fn decode<T: Json + Owned>(source: [u8]) -> T {
  json.decode_strict<T>(source) catch e {
    var message = if e.path.is_empty() { "" } else { "{e.path}: " }
    reason = "{e.reason}"

    // Some reasons already say where they are.
    if e.offset is some(at) and not reason.starts_with("line ") {
      message += "line {source[..at].count(byte => byte == '\n') + 1}: "
    }

    fail Mistake { message: message + reason }
  }
}
