// What the page says when a step is refused.
import widgets/toasts
import ../rules/workshop { Refusal }

pub fn sentence(refusal: Refusal) -> Text {
  match refusal {
    :instrument_gone => "That instrument has been deleted in another tab."
  }
}

pub fn tell(refusal: Refusal) {
  toasts.show("Nothing was changed. {sentence(refusal)}", kind: :warning, duration: 15s)
}
