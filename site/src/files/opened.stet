// A file that has been read. It's only ever in memory.
import codec
import sha256
import ../rules/dataset { Dataset }
import ./intake { Intake, take_in }
import ./refusal { Refusal, Skip }
import ./sheet { read_sheet }

// All that an address says about a file. The fingerprint tells its contents from any other's.
pub data FileId { name: Text, fingerprint: Text }

pub data Opened { id: FileId, dataset: Dataset, skipped: List<Skip> }

// It takes bytes, since a browser needs seconds to make a long file with accents into text.
pub fn Opened.read(name: Str, bytes: [u8]) -> Opened {
  if bytes.find_invalid_utf8() is not none { fail Refusal.not_utf8 }
  text = without_byte_order_mark(bytes)
  Intake { dataset, skipped } = take take_in(read_sheet(text))
  Opened {
    id: FileId { name, fingerprint: codec.hex(sha256.sha256(text)[..12]) },
    dataset,
    skipped,
  }
}

// The mark isn't part of the text, so a file has one fingerprint with it or without. The CSV parser
// also drops one by itself, so a file that was given a second mark still opens.
fn without_byte_order_mark(bytes: [u8]) -> [u8] { bytes.strip_prefix("\u{FEFF}") else bytes }

// Links depend on these.
test "a file's fingerprint is of all its text, but for one byte order mark" {
  text = "time,ms,region\r\n2027-01-08 14:00:00,5,é"
  expect [0, 1, 2].map(marks => Opened.read("a", "\u{FEFF}".repeat(marks) + text).id.fingerprint)
    == ["4ff8d0b660d482dbfd30302e", "4ff8d0b660d482dbfd30302e", "628605d858245fe98f086bad"]
}
