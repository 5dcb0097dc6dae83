// Moving between the made-up stock and the maker's own.
import widgets/dialog
import ../bench { Shelf }

pub view ShelfSwitch() {
  <div class="segmented" role="group" aria-label="Which stock">
    for shelf in Shelf.all {
      <button aria-pressed={bench.shelf == shelf} on.click={bench.show(shelf)}>
        {shelf.label}
      </button>
    }
  </div>
}

pub view ShelfNotice() {
  if bench.shelf == :made_up {
    <p class="shelf-notice">
      "This stock is made up, so try anything. "
      <button class="link" on.click={bench.show(:own)}>"Enter your own"</button>
      " or "
      <button class="link" on.click={reset()}>"reset it"</button>
      "."
    </p>
  } else if bench.is_unreadable {
    <p class="alert danger" role="alert">
      "The stock saved in this browser couldn't be read, so this one is empty. If you exported a copy, import it under Stock."
    </p>
  }
}

action reset() {
  skip if running

  detail = "Any billets that you added to it will go. Your own stock isn't touched."
  if await dialog.confirm("Reset the made-up stock?", detail: detail, accept: "Reset") {
    bench.reset_made_up()
  }
}
