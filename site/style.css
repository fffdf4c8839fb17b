@import "stet/look";

@palette { color: #2c6e3c; gray: warm }

:root {
  --font-heading: "Iowan Old Style", "Palatino Linotype", Georgia, "Liberation Serif", serif;
  --radius: 10px;
}
