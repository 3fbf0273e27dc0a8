.ears {
  display: flex;
  align-items: start;
  gap: 0.9rem;
  padding: 0.7rem 0.9rem;
  font-size: 0.875rem;
}
.listing { flex: 1; min-width: 0 }
header { display: flex; align-items: center; justify-content: space-between; margin-bottom: 0.3rem }
h2, p { margin: 0 }
ul { list-style: none; margin: 0; padding: 0 }
li {
  display: flex;
  align-items: center;
  gap: 0.5rem;
  margin: 0 0 0.3rem;
  line-height: 1.2;
  overflow-wrap: anywhere;
}
small { display: block; color: var(--muted-foreground); font-size: 0.8rem; line-height: 1.2 }

.dial { flex: none; width: min(8.75rem, 34%) }
.face { fill: var(--night) }
.ring { fill: none; stroke: #2b344b; stroke-width: 0.8 }
.wedge { fill: var(--tint); opacity: 0.9 }
.wedge.faint { opacity: 0.35 }
polygon { fill: #fff }
text {
  fill: #fff;
  font-size: 7px;
  font-weight: 600;
  text-anchor: middle;
  stroke: var(--night);
  stroke-width: 2;
  paint-order: stroke;
}
