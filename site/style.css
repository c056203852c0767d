@import "stet/look";

@palette { color: #1d6c8f; gray: warm }

:root { --font-heading: "Iowan Old Style", "Palatino Linotype", Palatino, "Liberation Serif", serif }

/* Each note name has its own ink, as each value in a set of stamps does. */
[data-letter="c"] { --ink: #b3303a }
[data-letter="d"] { --ink: #b5561a }
[data-letter="e"] { --ink: #85700d }
[data-letter="f"] { --ink: #2f7a45 }
[data-letter="g"] { --ink: #1f62a3 }
[data-letter="a"] { --ink: #5d47a6 }
[data-letter="b"] { --ink: #a03a80 }
[data-letter="rest"] { --ink: #77736a }

@media (prefers-reduced-motion: reduce) {
  * { animation: none !important; transition: none !important }
}

.sheet {
  padding: 1rem 1.3rem 1.2rem;
  border: 1px solid #e4d7b8;
  border-radius: 10px;
  background: #fdf8ea;
  scroll-margin: 1rem;
}

.sheet h2 { color: #23476f; font: 700 1.4rem var(--font-heading) }
