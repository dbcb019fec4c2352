// A short piece of a printed line.

// It's padded, because copying a fixed number of bytes is quicker.
pub type Word { bytes: [u8; 15], size: u8 }

pub spec fn Word.text(self) -> [u8] { @bytes[..min(@size, 15)] }

pub fn Word.of(text: Str) -> Word {
  claim result.text() == text.bytes

  var bytes = [u8(0); 15]
  bytes[..text.size].copy_from(text.bytes)
  Word { bytes, size: u8(text.size) }
}

pub inline fn Word.add_to(self, edit line: List<u8>) {
  claim line == old line + @text()

  size = line.size + @size
  line.extend(@bytes)
  line.truncate(size)
}
