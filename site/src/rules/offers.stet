// How a workshop's billets stand for one of its instruments, given what the others have taken.
import time { Date }
import ./assessment { Assessment, Hold }
import ./billets { Billet }
import ./instruments { Id }
import ./ranking { Shortlist }
import ./workshop { Tie, Workshop }

pub fn assess(workshop: Workshop, billet: Billet, id: Id, today: Date) -> Assessment {
  instrument = workshop.instruments[id]
  target = instrument.favorite.target(workshop.tools)
  assessment.assess(
    billet,
    hold_against(workshop, billet.name, id),
    workshop.request_for(instrument),
    target,
    today,
  )
}

// `billets` is the stock, in the order that's shown.
pub fn shortlist(workshop: Workshop, billets: [Billet], id: Id, today: Date) -> Shortlist {
  require workshop.instruments.has(id)

  // Nobody is offered wood that's promised to another instrument, or has been carved.
  claim every finalist in result.finalists {
    if workshop.ties.get(finalist.billet.name) is some(tie) { tie == Tie.set_aside(id) }
  }

  // Being set aside excuses a billet from none of the rules, which are this instrument's.
  claim every finalist in result.finalists {
    assessment.is_suitable(finalist.billet, workshop.request_for(workshop.instruments[id]), today)
  }

  claim is_permutation(
    result.finalists.map(it => it.billet) + result.left_out.map(it => it.billet),
    billets,
  )

  // Any other billet that qualifies is listed, including its own.
  claim every other in result.left_out {
    (workshop.ties.get(other.billet.name) is some(tie) and tie != Tie.set_aside(id))
      or not assessment.qualifies(
        other.billet,
        workshop.request_for(workshop.instruments[id]),
        workshop.instruments[id].favorite.target(workshop.tools),
        today,
      )
  }

  instrument = workshop.instruments[id]
  target = instrument.favorite.target(workshop.tools)
  ranking.shortlist(
    billets,
    holds_against(workshop, id),
    workshop.request_for(instrument),
    target,
    today,
  )
}

// Every tie holds a billet back from an instrument, but for that of its own billet.
fn hold_against(workshop: Workshop, name: Str, id: Id) -> Hold? {
  if workshop.ties.get(name) == Tie.set_aside(id) { none } else { workshop.hold_on(name) }
}

fn holds_against(workshop: Workshop, id: Id) -> Map<Text, Hold> {
  claim every name: Text { result.get(name) == hold_against(workshop, name, id) }

  var holds = Map<Text, Hold>()
  for name, _ in workshop.ties {
    invariant every other: Text {
      holds.get(other) == if _rest.has(other) { none } else { hold_against(workshop, other, id) }
    }

    if hold_against(workshop, name, id) is some(hold) { holds[name] = hold }
  }

  holds
}
