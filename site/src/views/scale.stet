// The numbers along the bottom of a plot. The style sheet leaves out those that have no room, since
// it alone knows the width, on paper too.
import ../drawing/axis { Axis }

pub view Scale(axis: Axis, ...div) {
  live longest = axis.ticks().map(tick => axis.label(tick).size).max() else panic("it has two ends")

  // To show them all, each step has to be a digit wider than the longest number.
  <div class="scale" style.font-size="{axis.steps * (@longest + 1)}ch" ...>
    for i, tick in axis.ticks() key i {
      <span class="x {thinning(i, axis.steps)}" style.left="{axis.percent(tick)}%">
        {axis.label(tick)}
      </span>
    }
  </div>
}

// Every second number goes first, and then every second one of the rest. Two always stay, which are
// over half of the axis apart.
fn thinning(tick: Int, steps: Int) -> Literal {
  if tick == 0 or [1, 2, 4, 8].last_where(it => it <= steps) == tick { return "stays" }
  if tick % 2 == 1 { "goes-first" } else if tick % 4 == 2 { "goes-second" } else { "goes-third" }
}
