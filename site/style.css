@import "stet/look";

/* The color is that of a red-brown varnish. */
@palette { color: #9a3f17; gray: warm }

:root {
  --font-heading: "Iowan Old Style", "Palatino Linotype", Palatino, Georgia, "Liberation Serif", serif;
  --radius: 8px;
  --paper: light-dark(#f7f1e6, #17130f);
  --spruce: light-dark(#f0dcb2, #c9ae7c);
  --spruce-dark: light-dark(#c99f5c, #99763f);
  --clear: light-dark(#2c6a52, #74c4a1);
  --close: light-dark(#8f5d00, #e5b454);
}

body { background: var(--paper) }
