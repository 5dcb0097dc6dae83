// What the page works out, and what it leaves to the maker.
pub view Method() {
  <section class="panel method">
    <h2>"From a strip to a top"</h2>
    <ol>
      <li>
        <h3>"Tap a strip"</h3>
        <p>
          "Plane a strip along the grain, about 300 × 25 × 3 mm. Weigh it, hold it lightly 22% of the way from one end, and tap its middle. A tuner gives the lowest note, which is near 190 Hz for a strip of that size."
        </p>
        <p class="formula">"density = weight ÷ (length × width × thickness)"</p>
        <p class="formula">"stiffness = 0.946 × density × (pitch × length² ÷ thickness)²"</p>
      </li>
      <li>
        <h3>"Thin it on paper"</h3>
        <p>
          "A plate resists bending with the cube of its thickness, so stiffer wood can be carved a little thinner. The weight is scaled from your favorite's top, by density, thickness and the area of the outline."
        </p>
        <p class="formula">
          "thickness = favorite's thickness × ∛(favorite's stiffness ÷ stiffness)"
        </p>
      </li>
      <li>
        <h3>"See that it fits and has seasoned"</h3>
        <p>
          "The billet is trimmed, and a wedge is sawn in two. What's left has to hold the outline, the full arch over the middle quarter of its width, and a straight slope from there to the rim. Seasoning counts whole years from the cutting date."
        </p>
      </li>
      <li>
        <h3>"Allow for the tools"</h3>
        <p>
          "Each range covers every reading on the strip being off by its tool's full error, in the worst direction. Billets whose weight ranges overlap or touch are too close to call. The strip's thickness cancels out of the weight, so it's usually a finer scale or tuner that settles one."
        </p>
        <p>
          "A billet is called a match only if one set of errors, each within its tool's limit, would give both the favorite's density and its stiffness. Having each in range isn't enough."
        </p>
        <p>
          "The favorite's figures are taken as exact. An error in them would move every weight by the same share, and leave the order as it is. It would move the thicknesses too, and could make or miss a match. No range covers that, so measure its strip with care."
        </p>
      </li>
    </ol>
    <h2>"What it can't tell you"</h2>
    <p>
      "It knows nothing of stiffness across the grain, damping, runout or moisture, and takes a strip to speak for its whole billet. Use it to choose which pieces to take down from the shelf, and then trust your hands."
    </p>
    <p class="muted">
      "Your stock is kept in this browser and sent nowhere. Export it now and then, to have a copy."
    </p>
  </section>
}
