.help { width: min(62rem, 100vw - 1.5rem); max-width: none }
h2 { font-size: 1.15rem; letter-spacing: 0; text-transform: none }
h3 { margin-block: 0 0.4rem; font-size: 1rem }
.sheets { columns: 17rem; column-gap: 2.5rem; font-size: 0.875rem }
.sheets section { break-inside: avoid; padding-bottom: 1rem }

.legend {
  display: flex;
  flex-wrap: wrap;
  gap: 0.1rem 1.1rem;
  margin: 0;
  padding: 0.3rem 0.9rem;
  background: var(--night);
  color: #b4bfd8;
  font-size: 0.75rem;
}
.legend span { display: flex; align-items: center; gap: 0.4rem; overflow-wrap: anywhere }
.legend i { flex: none; width: 1.2rem; border-radius: 2px }
.lit { height: 0.7rem; background: linear-gradient(90deg, #2b86b3, #7a68c4) }
.hushed {
  height: 0.7rem;
  background: repeating-linear-gradient(135deg, #070a12 0 3px, #4a5675 3px 4px);
}
.dotted {
  height: 4px;
  background: radial-gradient(circle, #fff 1.5px, transparent 2px) 0 0 / 0.4rem 4px;
}
.legend .diamond { width: 0.55rem; height: 0.55rem; border: 1.5px solid; rotate: 45deg }
.solid { border-top: 2px solid #38bdf8 }
