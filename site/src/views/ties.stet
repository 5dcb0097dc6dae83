// Setting a billet aside for an instrument, using it, and putting it back.
import widgets/dialog
import ../bench
import ../rules/assessment { Assessment, Hold }
import ../rules/billets { Billet }
import ../rules/instruments { Id }
import ../rules/workshop { Tie }
import ./reasons
import ./refusals

// What a billet's sheet says of its tie, with the steps that can be taken.
pub view TieControls(found: Assessment, on.start_instrument) {
  billet = found.billet

  // Each step takes its own button away, so the focus comes here.
  <div id="tie" class="tie-controls" tabindex="-1">
    if bench.tie_of(billet.name) is some((tie, hold)) {
      <div class="tie">
        <p><b>{reasons.held(hold)}</b> " It can't be removed until it's put back."</p>
        <div class="row">
          if tie is :set_aside(id) {
            <button on.click={mark_used(billet, id)}>"Mark as used"</button>
          } else {
            <button on.click={on.start_instrument()}>"Start an instrument from it"</button>
          }
          <button on.click={put_back(billet, tie, hold)}>"Put back"</button>
        </div>
      </div>
    } else if found.standing() == :listed {
      <button class="set-aside" on.click={set_aside(billet)}>
        "Set aside for {bench.instrument.name}"
      </button>
    }
  </div>
}

action set_aside(billet: Billet) {
  skip if running

  (id, instrument) = (bench.instrument_id, bench.instrument.name)
  former = bench.name_set_aside_for(id)
  if former is some(name)
      and not await dialog.confirm(
        "Set {billet.name} aside for {instrument} instead?",
        detail: "An instrument has one billet set aside, so this frees {name}.",
        accept: "Set it aside",
      ) {
    return
  }

  bench.set_aside(billet, id, former) catch refusal { refusals.tell(refusal) }
  Window.focus("tie")
}

fn mark_used(billet: Billet, id: Id) {
  bench.mark_used(billet, id) catch refusal { refusals.tell(refusal) }
  Window.focus("tie")
}

action put_back(billet: Billet, tie: Tie, hold: Hold) {
  skip if running

  detail = "{reasons.held(hold)} Once it's put back, it's free for any instrument."
  if await dialog.confirm("Put {billet.name} back?", detail: detail, accept: "Put it back") {
    bench.put_back(billet, tie) catch refusal { refusals.tell(refusal) }
    Window.focus("tie")
  }
}
