// What the page works out, and what it leaves to the maker.
pub view Method() {
  <section class="panel method">
    <h2>"From a strip to a top"</h2>
    <ol>
      <li>
        <h3>"Tap a strip"</h3>
        <p>
          "Plane a strip along the grain, about 300 × 25 × 3 mm. Weigh it, hold it lightly 22% of the way from one end, and tap its middle. A tuner gives the lowest note, which is near 190 Hz for a strip of that size."
        </p>
        <p class="formula">"density = weight ÷ (length × width × thickness)"</p>
        <p class="formula">"stiffness = 0.946 × density × (pitch × length² ÷ thickness)²"</p>
      </li>
      <li>
        <h3>"Thin it on paper"</h3>
        <p>
          "A plate resists bending with the cube of its thickness, so stiffer wood can be carved a little thinner. The weight is scaled from your favorite's top, by density, thickness and the area of the outline."
        </p>
        <p class="formula">
          "thickness = favorite's thickness × ∛(favorite's stiffness ÷ stiffness)"
        </p>
      </li>
      <li>
        <h3>"See that it fits and has seasoned"</h3>
        <p>
          "The billet is trimmed, and a wedge is sawn in two. What's left has to hold the outline, the full arch over the middle quarter of its width, and a straight slope from there to the rim. Seasoning counts whole years from the cutting date, or from December 31 if only the year is known."
        </p>
      </li>
      <li>
        <h3>"Allow for the tools"</h3>
        <p>
          "Each range covers every reading on the strip being off by its tool's full error, in the worst direction. Billets whose weight ranges overlap or touch are too close to call. The strip's thickness cancels out of the weight, so it's usually a finer scale or tuner that settles one."
        </p>
      </li>
      <li>
        <h3>"Allow for the favorite's strip"</h3>
        <p>
          "If the favorite's wood is given by a strip from its offcuts, the tools' errors apply to that strip as well. Every thickness range covers the worst case of both strips. If one of its readings is no larger than its tool's error, there's nothing to match."
        </p>
        <p>
          "Its error moves every weight by the same share, so it can't change the order or make a close call. It's left out of each billet's weight, density and stiffness ranges, and a note under the weight plot says how far it could move the weights. The favorite's card, its bars on the map and its band on the weight plot show the ranges that its strip would get as a billet."
        </p>
        <p>
          "A density and stiffness that are typed as figures are taken as exact. So are the top's sizes, thickness and weight."
        </p>
      </li>
      <li>
        <h3>"Look for a match"</h3>
        <p>
          "A billet is a match just when some one wood, density and stiffness together, is allowed by both strips, each with its own set of errors. Against typed figures, one set of errors on the billet's strip has to give both. Having each in range isn't enough."
        </p>
      </li>
      <li>
        <h3>"Set it aside"</h3>
        <p>
          "Each instrument has its own favorite, outline and seasoning, and can have one finalist set aside, from that billet's sheet. It's then left out for the others. Once the top is carved, mark the billet as used. It keeps its readings, and its strip can be the offcut of a new instrument's favorite."
        </p>
      </li>
    </ol>
    <h2>"What it can't tell you"</h2>
    <p>
      "It knows nothing of stiffness across the grain, damping, runout or moisture, and takes a strip to speak for its whole billet. Use it to choose which pieces to take down from the shelf, and then trust your hands."
    </p>
    <p class="muted">
      "Your stock is kept in this browser and sent nowhere. Back it up now and then, under Stock."
    </p>
  </section>
}
