@import "stet/look";

@palette { color: #1f55b8; gray: warm }

:root {
  --font-heading: Georgia, "Liberation Serif", serif;
  --desk: light-dark(#ece7dd, #191816);
}

body { background: var(--desk) }

