// Mends the strings in a JSON text that a client has miswritten.

const short_escapes = ascii_set(`"\/bfnrt`)
const hex_digits = ascii_set("0123456789abcdefABCDEF")

// Puts U+FFFD for bytes that aren't UTF-8 and for escapes that are cut short or unknown, and
// escapes raw control characters. Half a surrogate pair is left for `json.parse`, which reads it as
// U+FFFD. Unlike `json.make_strict`, this lets no mistake through that's outside a string.
pub fn mend(source: [u8]) -> Text {
  var mended = List<u8>(), at = 0, is_in_string = false
  while at < source.size {
    byte = source[at]
    if byte == '"' { is_in_string = not is_in_string }
    if is_in_string and byte == '\\' {
      (size, is_valid) = measure_escape(source[at..])
      mended.extend(if is_valid { source[at..at + size] } else { `\ufffd`.bytes })
      at += size
    } else {
      if is_in_string and byte < ' ' {
        mended.extend("\\u{byte.hex(4)}")
      } else {
        mended.push(byte)
      }

      at += 1
    }
  }

  mended.utf8_lossy()
}

// The size of the escape that these bytes begin with, and whether JSON allows it.
fn measure_escape(bytes: [u8]) -> (Int, Bool) {
  match bytes {
    [_, 'u', ..] => {
      size = bytes.first_items(6).skip(2, hex_digits)
      (size, size == 6)
    }
    [_, letter, ..] if short_escapes.has(letter) => (2, true)
    else => (1, false)
  }
}
