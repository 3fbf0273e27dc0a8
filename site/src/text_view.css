section + section { margin-top: 1rem }
h2 { margin: 0 0.5rem 0.25rem }
p { margin: 0 0.5rem; font-size: 0.875rem }
ul { list-style: none; margin: 0; padding: 0 }
li { margin: 0 }

/* A stop shares its row with the handle that drags it, and has to make do with the rest. */
.entry { flex: 1; min-width: 0 }
