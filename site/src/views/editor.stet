// The dialog round a form, which asks before any way of leaving it loses what was entered.
import router
import widgets/dialog

pub view Editor(title: Str, is_changed: Bool, on.save, on.close, children: view()) {
  action close() {
    skip if running

    if is_changed and not await confirm_discard() { return }
    await on.close()
  }

  task guard_entries {
    run while is_changed

    await router.ask_before_leaving("Leave, and lose what you've entered?")
  }

  <dialog.AlertDialog class="editor" aria-label={title} on.close={close()}>
    <form on.submit={on.save()}>
      children()
      <footer>
        <button type="button" on.click={close()}>"Cancel"</button>
        <button class="primary">"Save"</button>
      </footer>
    </form>
  </dialog.AlertDialog>
}

// For a save that finds its billet or favorite changed since the form was opened.
pub fn confirm_overwrite(name: Str) -> Bool {
  await dialog.confirm(
    "Save over a newer {name}?",
    detail: "It was changed while this form was open, probably in another tab. Saving puts what's in this form in place of all of it.",
    accept: "Save over it",
    decline: "Keep editing",
    is_destructive: true,
  )
}

fn confirm_discard() -> Bool {
  await dialog.confirm(
    "Discard what you've entered?",
    accept: "Discard",
    decline: "Keep editing",
    is_destructive: true,
  )
}
