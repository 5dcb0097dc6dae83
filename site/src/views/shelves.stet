// Moving between the made-up stock and the maker's own.
import widgets/dialog
import widgets/toasts
import ../bench { Shelf }

pub view ShelfSwitch() {
  <div class="segmented" role="group" aria-label="Which stock">
    for shelf in Shelf.all {
      <button aria-pressed={bench.shelf == shelf} on.click={bench.show(shelf)}>
        {shelf.label}
      </button>
    }
  </div>
}

pub view ShelfNotice() {
  if bench.shelf == :made_up {
    <p class="shelf-notice">
      "This stock is made up, so try anything. "
      <button class="link" on.click={bench.show(:own)}>"Enter your own"</button>
      " or "
      <button class="link" on.click={reset()}>"reset it"</button>
      "."
    </p>
  } else if bench.is_unreadable {
    <p class="alert danger" role="alert">
      "The stock saved in this browser couldn't be read, so this one is empty. If you have a backup or an export, restore or import it under Stock."
    </p>
  }
}

// This stays for as long as there's something to lose, whichever stock is showing.
pub view UnsavedNotice() {
  if bench.has_unsaved_changes {
    <div class="alert danger unsaved" role="alert">
      <p>
        "Your changes couldn't be saved on this device, and will be lost when this page is closed. The browser's storage may be full. To keep My stock, back it up under Stock."
      </p>
      <button class="small" on.click={save_again()}>"Try again"</button>
    </div>
  }
}

fn save_again() {
  bench.save_again()
  if bench.has_unsaved_changes {
    toasts.show(
      "They still couldn't be saved. If another tab has saved since, back up My stock and export it, and reload this page. Then import the CSV to keep both tabs' billets, or restore the backup to keep only this tab's work.",
      kind: :error,
      duration: 30s,
    )
  } else {
    toasts.show("Your changes are saved.", kind: :success)
  }
}

action reset() {
  skip if running

  detail = "Whatever you changed in its billets, its instruments, their favorites and its settings will go, and no billet stays set aside or used. My stock isn't touched."
  if await dialog.confirm("Reset the made-up stock?", detail: detail, accept: "Reset") {
    bench.reset_made_up()
  }
}
