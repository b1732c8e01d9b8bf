// How large a file can be.
import ./refusal { Refusal }

pub const most_bytes = 200_000_000

// Skipped rows count toward this, and the header and empty lines don't.
pub const most_rows = 100_000

// app.stet claims that this is the page's only way to read a file.
pub fn read_unless_too_large(given: File) -> List<u8> {
  // A file of over 200 MB is never read, since that can freeze the page or give the wrong contents.
  claim before Files.read_bytes(file) {
    any Files.size(measured) returned size { measured == file and size <= 200_000_000 }
  }

  if Files.size(given) > most_bytes { fail Refusal.too_large }
  await Files.read_bytes(given) else fail Refusal.not_utf8
}
