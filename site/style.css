@import "stet/look";

@palette { color: #b8481c; gray: warm }

:root {
  --radius: 10px;
  --font-heading: "Iowan Old Style", "Palatino Linotype", Palatino, Georgia, "Liberation Serif", serif;
  --margin: clamp(1rem, 3vw, 2.5rem);
  --background: light-dark(#faf5ec, #191513);
}

main.flow { max-width: 84rem; padding-inline: var(--margin) }
.shell > header { padding-inline: calc(max(0px, 50% - 42rem) + var(--margin)) }
h1, h2, h3 { font-family: var(--font-heading); font-weight: 600; letter-spacing: -0.01em }
h1 { font-size: 2rem }
h2 { font-size: 1.35rem }
.brand { font: 600 1.25rem var(--font-heading) }

/* Each field has a hue, which its people wear wherever they appear. */
.field-publishing { --hue: 25 }
.field-film { --hue: 345 }
.field-architecture { --hue: 300 }
.field-software { --hue: 260 }
.field-oceans { --hue: 215 }
.field-medicine { --hue: 170 }
.field-law { --hue: 125 }
.field-food { --hue: 80 }

/* A tie's color goes from cold to hot as it gets stronger. */
.warmth-faint { --warmth: light-dark(#66758a, #8d9db3) }
.warmth-familiar { --warmth: light-dark(#8a6d1f, #dcc77f) }
.warmth-warm { --warmth: light-dark(#b85a00, #ffb04f) }
.warmth-close { --warmth: light-dark(#c22f1d, #ff8463) }

/* A hop to someone who has already said yes has no score, and takes the color of a yes. */
.unscored { --warmth: var(--success-mark) }

.face {
  flex: none;
  width: var(--face-size, 2.25rem);
  height: var(--face-size, 2.25rem);
  font-size: calc(var(--face-size, 2.25rem) * 0.36);
  background: oklch(0.85 0.085 var(--hue));
  color: oklch(0.3 0.07 var(--hue));
}

.eyebrow {
  font: 600 0.72rem var(--font-sans);
  letter-spacing: 0.07em;
  text-transform: uppercase;
  color: var(--muted-foreground);
}
