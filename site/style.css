@import "stet/look";

@palette { color: #2f6fde; gray: cool }

:root { --night: #0c111e; --spacing: 3.5px }

/* Each character of sound and each kind of warning has one color, on the drawing and beside it. */
.splashing { --tint: #38bdf8 }
.ticking { --tint: #a996ff }
.humming { --tint: #34e0b0 }
.crackling { --tint: #ff9248 }
.chiming { --tint: #ff8ad8 }
.chirping { --tint: #b5e655 }
.whooshing { --tint: #7fdde6 }
.rumbling { --tint: #cbb39a }

.silence, .no-way { --tint: #ff6b72 }
.drowned, .missed { --tint: #ffa14a }
.alike { --tint: #ffdf4f }

.token {
  display: inline-grid;
  place-items: center;
  flex: none;
  width: 1.75rem;
  height: 1.75rem;
  border-radius: 50%;
  background: var(--night);
  color: var(--tint, #fff);
  font-size: 0.8rem;
  font-weight: 700;
}
.token.flag { border-radius: 0.4rem; background: var(--tint); color: var(--night) }

body { background: var(--muted) }
h2 { font-size: 0.78rem; font-weight: 700; letter-spacing: 0.06em; text-transform: uppercase }
h2 small { font-size: inherit; color: var(--muted-foreground) }

.app { max-width: 100rem; margin: 0 auto; padding: 0 0.75rem 0.75rem }
.app > main {
  display: grid;
  gap: 0.75rem;
  grid-template-columns: minmax(0, 1fr);
  align-items: start;
}

.top {
  display: flex;
  flex-wrap: wrap;
  align-items: center;
  gap: 0.25rem 0.75rem;
  min-height: 3.25rem;
  padding-block: 0.4rem;
}
.top h1 { display: flex; align-items: center; gap: 0.4rem; margin: 0; font-size: 1.15rem }
.top p { margin: 0; font-size: 0.875rem }
.top .row { --gap: 0.25rem }
.top h1 svg { color: var(--primary-text) }

.panel { background: var(--card); border: 1px solid var(--border); border-radius: 0.6rem }
.bench { display: grid; gap: 0.75rem; grid-template-columns: minmax(0, 1fr) }
.under {
  display: grid;
  gap: 0.75rem;
  grid-template-columns: repeat(auto-fit, minmax(min(18rem, 100%), 1fr));
  min-height: 10.5rem;
}
.stage { overflow: hidden }
.tools { display: grid; padding: 0.3rem }
.tools > div { grid-area: 1 / 1; display: flex; flex-wrap: wrap; align-items: center }
.tools > div > button { padding-inline: 0.5rem }
.concealed { visibility: hidden }
.tools kbd { font-size: 0.7rem; color: var(--muted-foreground) }
.narration {
  display: flex;
  align-items: center;
  min-height: 3.6rem;
  margin: 0;
  padding: 0.4rem 0.9rem;
  background: #161d30;
  color: #f2f5fc;
  overflow-wrap: anywhere;
  line-height: 1.35;
}

.reading { display: flex; flex-direction: column }
.reading [role="tablist"] { flex: none; padding-inline: 0.9rem }
.verdict { display: grid; gap: 0.5rem; padding: 0.75rem 0.9rem 0.4rem }
.verdict [aria-pressed="true"] { background: var(--primary); color: var(--primary-foreground) }
.verdict .row { --gap: 0.3rem }
.verdict h2 { font-size: 1.15rem; letter-spacing: 0; text-transform: none; overflow-wrap: anywhere }
.pages { margin: 0; position: relative; padding: 0.75rem 0.4rem; overflow-y: auto }

.entry {
  display: flex;
  justify-content: start;
  align-items: start;
  gap: 0.6rem;
  width: 100%;
  padding: 0.4rem 0.5rem;
  border-radius: 0.4rem;
  text-align: start;
  overflow-wrap: anywhere;
}
.entry:hover { background: var(--muted) }
.entry:not([aria-current="false"]) {
  background: color-mix(in oklab, var(--primary) 14%, transparent);
}
.entry small {
  display: block;
  color: var(--muted-foreground);
  font-size: 0.82rem;
  line-height: 1.35;
}

@media screen and (min-width: 66rem) {
  /* The drawing is never so large that it pushes its description out of the window. */
  .app > main {
    grid-template-columns: minmax(42rem, calc((100dvh - 24.5rem) * 1.7)) minmax(21rem, 1fr);
  }
  .reading { position: sticky; top: 0.75rem; height: calc(100dvh - 4rem) }
}
