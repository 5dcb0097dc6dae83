// What the page says when a step is refused.
import widgets/toasts
import ../rules/refusal { Refusal }

pub fn sentence(refusal: Refusal) -> Text {
  match refusal {
    :blank_name => "Give it a name."
    :instrument_name_taken => "Another instrument already has this name."
    :instrument_gone => "That instrument has been deleted in another tab."
    :renamed(now) => "Another tab has renamed it to {now}. Save again to replace that name."
    :instrument_changed => "That instrument has just been changed in another tab."
    :last_instrument => "It's now the only instrument, and a workshop needs one."
    :choice_changed => "Another tab has just changed which billet is set aside for that instrument."
    :billet_name_taken => "Another billet already has this name."
    :billet_changed(_) => "That billet has just been changed, renamed or removed in another tab."
    :tie_changed => "Another tab has just changed what that billet is set aside or used for."
    :tied(:spoken_for(instrument)) => "Another tab has just set that billet aside for {instrument}."
    :tied(:used(instrument)) => "Another tab has just marked that billet as used for {instrument}."
    :unqualified => "That billet no longer qualifies, since another tab has changed the settings."
    :workshop_changed => "Another tab has changed My stock since you were asked."
  }
}

pub fn tell(refusal: Refusal) {
  toasts.show("Nothing was changed. {sentence(refusal)}", kind: :warning, duration: 15s)
}
