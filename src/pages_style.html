<style>
html {
  color: #000;
  font-family: "Hiragino Mincho ProN", "Yu Mincho", YuMincho, "Noto Serif CJK JP", "Noto Serif JP",
    "Source Han Serif JP", IPAexMincho, IPAMincho, "MS Mincho", serif;
  text-rendering: geometricPrecision;
}
body { margin: 0 }

section { position: relative; break-inside: avoid }
section + section { break-before: page }
svg, span, p { position: absolute; margin: 0; line-height: 1.25 }

/* The rules are strokes, which print even with backgrounds turned off. */
svg { left: 0; top: 0; width: 100%; height: 100%; fill: none; stroke: #4f9a6e; stroke-linecap: square }

/* A letter has a box of its own, so its place doesn't depend on the font. */
span { width: 1.25em; height: 1.25em; text-align: center; white-space: pre }
.vertical { writing-mode: vertical-rl; text-orientation: mixed }
.corner { transform: translate(0.3em, -0.55em) }

.titles { white-space: break-spaces; line-break: anywhere; overflow-wrap: anywhere }
.number { text-align: right; white-space: pre }
.count { text-align: center; white-space: pre }

@media screen {
  body { background: #d8d8d8 }
  section { margin: 8mm auto; background: #fff }
}
</style>
