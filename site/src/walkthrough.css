ol { list-style: none; margin: 0; padding: 0 }
li { margin: 0 }
li + li { border-top: 1px solid var(--border) }
mark {
  padding: 0.05rem 0.4rem;
  border-radius: 0.3rem;
  background: var(--tint);
  color: var(--night);
  font-size: 0.75rem;
  font-weight: 600;
  white-space: nowrap;
}
.play { min-width: 5rem }
.entry .then { color: inherit; font-weight: 600 }
