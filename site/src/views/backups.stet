// Backing up all of My stock, and restoring it.
import browser
import icons { Icon }
import uploads
import widgets/dialog
import widgets/toasts
import ../bench
import ../rules/backup
import ../rules/workshop { Workshop }
import ./refusals

pub view BackupBar() {
  <div class="row backups">
    if bench.shelf == :own {
      <button on.click={back_up()}><Icon name={icons.archive}/>"Back up"</button>
    }
    <uploads.FileButton
      accept=".json,application/json"
      multiple={false}
      on.files={for file in value { restore(file) }}
    >
      <Icon name={icons.archive_restore}/>"Restore"
    </uploads.FileButton>
    <small class="muted">
      if bench.shelf == :own {
        "A backup has all of My stock: billets, instruments, what's set aside or used, and settings."
      } else {
        "The made-up stock has no backup. Restoring one replaces My stock."
      }
    </small>
  </div>
}

fn back_up() {
  Files.download(File([backup.write(bench.own_workshop)], "violin-wood-{bench.today}.json"))
}

action restore(file: File) {
  queue if running

  text = await Files.read_text(file) else return refuse("It's damaged, or isn't a backup.")
  restored = backup.read(text) catch problem { return refuse(problem.why) }
  seen = bench.own_workshop
  if not await dialog.confirm(
    "Replace all of My stock?",
    detail: "{contents(seen)} would go, with the settings and all that's set aside or used. {contents(restored)} would come from the backup.",
    accept: "Replace it",
    is_destructive: true,
  ) {
    return
  }

  bench.restore(restored, seen) catch refusal { return refuse(refusals.sentence(refusal)) }
  if bench.is_shelf_saved {
    toasts.show("Restored {contents(restored)}.", kind: :success)
  } else {
    toasts.show("The backup is showing, but couldn't be saved.", kind: :error)
  }
}

fn contents(workshop: Workshop) -> Text {
  billets = workshop.stock.by_name.size.with_noun("billet", "billets")
  "{billets} and {workshop.instruments.size.with_noun("instrument", "instruments")}"
}

fn refuse(why: Str) {
  toasts.show("Nothing was restored. {why}", kind: :error, duration: 0s)
}
