// A file that has been read. It's only ever in memory.
import codec
import sha256
import ../rules/dataset { Dataset }
import ./intake { Intake, take_in }
import ./refusal { Skip }
import ./sheet { read_sheet }

// All that an address says about a file. The fingerprint tells its contents from any other's.
pub data FileId { name: Text, fingerprint: Text }

pub data Opened { id: FileId, dataset: Dataset, skipped: List<Skip> }

pub fn Opened.read(name: Str, text: Str) -> Opened {
  Intake { dataset, skipped } = take take_in(read_sheet(text))
  Opened {
    id: FileId { name, fingerprint: codec.hex(sha256.sha256(text)[..12]) },
    dataset,
    skipped,
  }
}
