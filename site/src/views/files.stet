// Taking the stock out to a spreadsheet, and bringing one in.
import browser
import icons { Icon }
import uploads
import widgets/dialog
import widgets/toasts
import ../bench
import ../rules/cautions { Cautions, Lines }
import ../rules/spreadsheet
import ./words

pub view FileBar() {
  <div class="row csv">
    <uploads.FileButton
      accept=".csv,text/csv"
      multiple={false}
      on.files={for file in value { bring_in(file) }}
    >
      <Icon name={icons.upload}/>"Import to My stock"
    </uploads.FileButton>
    <button on.click={download()}><Icon name={icons.download}/>"Export as CSV"</button>
    <small class="muted">
      "An export shows the columns to use, even if it's empty. A CSV has only the billets, and not the instruments, what's set aside or used, or the settings."
    </small>
  </div>
}

fn download() {
  name = if bench.shelf == :own { "billets.csv" } else { "made-up-billets.csv" }
  Files.download(File([spreadsheet.write(bench.stock)], name))
}

action bring_in(file: File) {
  queue if running

  text = await Files.read_text(file) else return refuse("Save it as “CSV UTF-8”, and try again.")
  contents = spreadsheet.read(text) catch problem { return refuse(problem.why) }
  count = contents.billets.size.with_noun("billet", "billets")
  replaced = contents.billets.filter_map(it => bench.own_billet(it.name))
  warnings = warnings_for(replaced.map(it => it.name), contents.cautions)
  if not warnings.is_empty()
      and not await dialog.confirm(
        "Import {count}?",
        detail: warnings.join(" "),
        accept: "Import",
      ) {
    return
  }

  bench.import_billets(contents.billets, replaced) catch _ {
    return refuse(
      "Another tab has just added or changed a billet that it would replace. Try it again."
    )
  }

  if bench.is_shelf_saved {
    toasts.show("Imported {count}.", kind: :success)
  } else {
    toasts.show("The {count} from the file couldn't be saved.", kind: :error)
  }
}

fn warnings_for(replaced: [Text], noticed: Cautions) -> List<Text> {
  var found = List<Text>()
  if noticed.joined_rows.first() is some(first) {
    // Each is named, since the one that's a mistake could come last.
    spans = noticed.joined_rows[1..].map(it => "lines {line_span(it)}")
    also = if spans.is_empty() { "" } else { ", as will {spans.join("; ")}" }
    found.push(
      "Lines {line_span(first)} will be read as one row{also}. A stray quotation mark, such as a ditto mark, can do this, and lose a billet or give it another's measurements."
    )
  }

  if not replaced.is_empty() {
    found.push("This replaces all that you have for {words.listing(replaced)}.")
  }

  if not noticed.unread_columns.is_empty() {
    found.push("These columns won't be read: {words.listing(noticed.unread_columns, most: 12)}.")
  }

  if not noticed.unclear_points.is_empty() {
    found.push(
      "The point in {words.listing(noticed.unclear_points)} is read as a decimal point. If it marks thousands, take it out of the file first."
    )
  }

  found
}

fn line_span(lines: Lines) -> Text {
  Lines { first, last } = lines
  "{first} {if last == first + 1 { "and" } else { "to" }} {last}"
}

fn refuse(why: Str) {
  toasts.show("Nothing was imported. {why}", kind: :error, duration: 0s)
}
