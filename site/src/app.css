main, header {
  display: flex;
  flex-wrap: wrap;
  align-items: center;
  justify-content: space-between;
}

main {
  gap: 1.4rem clamp(1rem, 3vw, 2.5rem);
  max-width: 84rem;
  margin: 0 auto;
  padding: 1rem clamp(1rem, 3vw, 2.5rem) 3rem;
}

header { gap: 0.8rem 2rem; width: 100% }
h1 { color: #23476f; font-size: clamp(1.5rem, 4vw, 2.1rem); font-style: italic; line-height: 1.1 }
hgroup p { margin: 0.2rem 0 0 }

.sheets {
  display: grid;
  grid-template-columns: repeat(auto-fit, minmax(min(28rem, 100%), 1fr));
  align-items: start;
  gap: 1.2rem;
  width: 100%;
}
