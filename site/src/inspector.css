.inspector {
  display: flex;
  flex-direction: column;
  gap: 0.5rem;
  padding: 0.7rem 0.9rem;
  font-size: 0.875rem;
}
header { display: flex; align-items: baseline; justify-content: space-between }
h2, p { margin: 0 }
.fields { display: grid; grid-template-columns: repeat(auto-fit, minmax(6.5rem, 1fr)); gap: 0.5rem }
.fields input, .fields select { width: 100%; min-width: 0 }
.sliders { column-gap: 1rem }
.sliders > div { display: grid; align-content: start; gap: 0.2rem }
.sliders span { font-weight: 500 }
.sliders small { color: var(--muted-foreground); font-weight: 400 }
.switches { column-gap: 1rem }
