// Opening a file, and what the page says about one.
import icons { Icon }
import uploads
import ../files/opened { Opened }
import ../rules/grid { columns }
import ../session/sources
import ../wording

const most_skips_listed = 5
const csv_types = ".csv,text/csv"

// The page shows one file at a time.
pub fn open_first(files: [File]) {
  if files.first() is some(file) { sources.open_file(file) }
}

pub view Opener() {
  <div class="opener">
    <uploads.FileButton
      class="small"
      accept={csv_types}
      multiple={false}
      aria-busy={sources.open_file.running}
      on.files={open_first(value)}
    >
      <Icon name={icons.file_up}/>"Open a file"
    </uploads.FileButton>
    <small>
      "Or drop a CSV with the columns "<b>"time"</b>" and "<b>"ms"</b>", and any of "
      <b>"version"</b>", "<b>"region"</b>", "<b>"customer"</b>" and "<b>"endpoint"</b>"."
    </small>
  </div>
}

pub view RefusalNotice() {
  if sources.refusal_notice is some(sentence) {
    <div class="alert danger refusal">
      <p role="alert">{sentence}</p>
      <button class="small ghost" on.click={sources.dismiss_refusal()}>"Dismiss"</button>
    </div>
  }
}

pub view MissingFile(name: Str) {
  <section class="panel missing-file" aria-label="File needed">
    <Icon name={icons.file_search}/>
    <h2>"Open {name} to see this"</h2>
    <p>
      "A file isn't saved, and a link can't carry it. Open the same one, or drop it here, and its box, filters and pins will be back."
    </p>
    <uploads.FileButton
      class="primary"
      accept={csv_types}
      multiple={false}
      on.files={open_first(value)}
    >
      "Choose the file"
    </uploads.FileButton>
  </section>
}

pub view FileBriefing(file: Opened) {
  span = wording.span(0, columns, file.dataset.timeline, with_first_date: true)
  rows = file.dataset.requests.size + file.skipped.size

  <header>
    <h2 class="brief">"{file.id.name}, from {span} UTC"</h2>
  </header>
  if not file.skipped.is_empty() {
    <div class="skipped">
      <p>
        "{file.skipped.size.with_commas()} of {rows.with_commas()} rows "
        if file.skipped.size == 1 { "was skipped." } else { "were skipped." }
        if file.skipped.size > most_skips_listed { " These are the first {most_skips_listed}." }
      </p>
      <ul>
        for skip in file.skipped.first_items(most_skips_listed) {
          <li>"Line {skip.line}: {skip.flaw.label}."</li>
        }
      </ul>
    </div>
  }
}
