// The warnings that go with a top whose figures come from wood unlike spruce.
import ../rules/wood { Suspect }

table finding(suspect: Suspect) -> Str {
  :favorite => "The favorite's figures aren't like spruce."
  :billet   => "This billet's figures aren't like spruce."
}

// A row has no room for the advice.
pub view Doubts(suspects: [Suspect], is_brief: Bool = false, ...p) {
  if suspects.is_empty() { return }

  <p class="doubt danger" class.brief={is_brief} ...>
    {suspects.map(it => "{finding(it)}").join(" ")}
    if not is_brief {
      " Check the units, and that any pitch is the strip's lowest note."
    }
  </p>
}
