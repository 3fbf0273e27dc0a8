form, li { display: grid; grid-template-columns: minmax(0, 1fr) 6.5rem 3.5rem; gap: 0.5rem }
form { max-width: none }
form label, form button { align-self: end }
li { align-items: center; margin: 0; overflow-wrap: anywhere }
ul { display: grid; gap: 0.25rem; list-style: none; margin: 0; padding: 0 }
ul:has(li) { padding-top: 0.5rem; border-top: 1px solid var(--border) }
select { width: 100%; min-width: 0 }
p { margin: 0 }
