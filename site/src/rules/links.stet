// The code that ends a link. It holds the window itself, and not the way that it was designed.
// Links that have been sent can't be called back, so this has to go on reading them as it does.
import codec { base64_url_safe }
import crc
import ./own { OwnWindow, name_of }

const checksum_size = 4

// No text has this byte, so a code that's cut short can't end with it. It also makes the code's
// last character a letter or a digit, which chat programs don't take for punctuation.
const end_mark: u8 = 0xc0

pub fn code_for(title: Str, rows: Str) -> Text {
  codec.base64_with(sealed(name_of(title, rows)), base64_url_safe)
}

fn sealed(name: Str) -> List<u8> {
  claim result.size == checksum_size + name.size + 1
  claim result[checksum_size..result.size - 1] == name.bytes

  var bytes = List<u8>()
  bytes.put_be32(crc.crc32(0, name))
  bytes.extend(name)
  bytes.push(end_mark)
  bytes
}

pub fn window_in(code: Str) -> OwnWindow? {
  // A window has only one code, so a damaged one never opens it.
  claim if result is some(window) { code == code_for(window.title, window.rows) }

  bytes = try codec.from_base64_exact(code, base64_url_safe)
  if bytes.size <= checksum_size { return none }
  window = try OwnWindow.named(try bytes[checksum_size..bytes.size - 1].utf8())
  if code == code_for(window.title, window.rows) { window } else { none }
}

// A link opens exactly the window that it was copied from.
pub proof fn opens_what_was_copied(window: OwnWindow) {
  claim identical(window_in(code_for(window.title, window.rows)), some(window))
}
