// The warnings that go with figures from wood unlike spruce. With no suspects, they draw nothing.
import ../rules/wood { Suspect }

table finding(suspect: Suspect) -> Str {
  :favorite => "The favorite's figures aren't like spruce."
  :billet   => "This billet's figures aren't like spruce."
  :strip    => "These figures aren't like spruce."
}

fn findings(suspects: [Suspect]) -> Text { suspects.map(it => "{finding(it)}").join(" ") }

// A strip has a pitch, but a favorite that's given by its figures has none.
fn advice(suspects: [Suspect]) -> Text {
  pitch = if suspects.has(:strip) { "the pitch" } else { "any pitch" }
  "Check the units, and that {pitch} is the strip's lowest note."
}

// A row has no room for the advice.
pub view Doubts(suspects: [Suspect], is_brief: Bool = false, ...p) {
  if suspects.is_empty() { return }

  <p class="doubt danger" class.brief={is_brief} ...>
    {findings(suspects)}
    if not is_brief { " {advice(suspects)}" }
  </p>
}

// The same, to run on from the figures in their own paragraph.
pub view InlineDoubts(suspects: [Suspect]) {
  if suspects.is_empty() { return }

  <span class="danger">" {findings(suspects)} {advice(suspects)}"</span>
}
