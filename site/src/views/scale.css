/* A container query can't read a variable, so the scale's font size stands in for one: 1em is the width that all of its numbers need. */
.scale { container-type: inline-size; display: grid; grid-template-columns: 100% }
@container (width < 1em) { .goes-first { display: none } }
@container (width < 0.5em) { .goes-second { display: none } }
@container (width < 0.25em) { .goes-third { display: none } }

/* A number of more than seven digits wraps, so that one at an end stays inside its card. */
.x {
  position: relative;
  grid-area: 1 / 1;
  place-self: start;
  max-width: 3.4rem;
  translate: -50%;
  font-size: 0.78rem;
  overflow-wrap: anywhere;
}
