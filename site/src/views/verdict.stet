// The two answers that a maker came for, beside a drawing of the lightest billet.
import ../bench
import ../drawing/layout { Layout }
import ../rules/likeness { Likeness }
import ../rules/quantities { Quantity }
import ../rules/ranking { Finalist }
import ../rules/wood { Target, Wood }
import ./billet_drawings { Plan }
import ./doubts { Doubts }
import ./words

pub view Verdict(finalists: List<Finalist>, target: Target, favorite_weight: F64) {
  leader = finalists.first() else return

  <section class="panel verdict">
    <div class="answers">
      <Lightest
        leader={leader}
        rivals={ranking.rival_names(finalists, 0)}
        favorite_weight={favorite_weight}
      />
      if bench.most_alike is some(alike) {
        <MostAlike alike={alike} favorite={target.wood}/>
      }
    </div>
    if leader.billet.blank() is some(blank) {
      <figure>
        <Plan
          name={leader.billet.name}
          layout={Layout { blank, outline: bench.request.outline, trim: bench.request.trim }}
          fits
        />
        <figcaption>"Your outline on {leader.billet.name}, to scale"</figcaption>
      </figure>
    }
  </section>
}

view Lightest(leader: Finalist, rivals: List<Text>, favorite_weight: F64) {
  live weight = Quantity.weight.with_unit(leader.estimate.weight.best)
  live thickness = Quantity.thickness.with_unit(leader.estimate.thickness.best)
  live own_weight = Quantity.weight.with_unit(favorite_weight)

  <div class="lightest">
    <h2>"Lightest top"</h2>
    <p class="names">
      <strong>{words.listing([leader.billet.name] + rivals, most: 3)}</strong>
      if not rivals.is_empty() { <span class="badge warning">"too close to call"</span> }
    </p>
    <p class="why">
      "{leader.billet.name} would weigh about {@weight} at {@thickness} thick, against {@own_weight} in the wood of {bench.favorite_name}."
    </p>
    <Doubts suspects={leader.estimate.suspects}/>
  </div>
}

view MostAlike(alike: Likeness, favorite: Wood) {
  <div class="alike">
    <h2>"Most like {bench.favorite_name}"</h2>
    match alike {
      :matches(matches) => {
        <p class="names">
          <strong>{words.listing(matches.map(it => it.billet.name), most: 3)}</strong>
        </p>
        <p class="why">"Both density and stiffness match, to within measuring error."</p>
      }
      :nearest(nearest) => {
        own = nearest.estimate.wood()
        <p class="names"><strong>{nearest.billet.name}</strong></p>
        <p class="why">
          "None is a match. This is nearest, at {words.change(own.density, favorite.density)} in density and {words.change(own.stiffness, favorite.stiffness)} in stiffness."
        </p>
      }
    }
  </div>
}
