.editor { display: grid; grid-template-columns: minmax(0, 1fr); gap: 0.8rem; width: 100% }
.tools { display: flex; flex-wrap: wrap; justify-content: space-between; gap: 0.8rem 2rem }
fieldset { display: flex; flex-flow: row wrap; align-items: center; gap: 0.4rem; margin: 0; padding: 0 }
legend { margin-bottom: 0.3rem }
select { width: auto }
.segmented button { min-width: 2rem; height: 2.1rem; padding: 0; font-size: 1.1rem }

/* A phone needs the keys right under the envelope. A wider window has room for Play in between. */
@media (min-width: 40rem) {
  .editor { order: 1 }
}
