@import "stet/look";

@palette { color: #2f6fde; gray: cool }

:root { --night: #0c111e; --spacing: 3.5px }

/* Each character of sound and each kind of warning has one color, on the drawing and beside it. */
.splashing { --tint: #38bdf8 }
.ticking { --tint: #a996ff }
.humming { --tint: #34e0b0 }
.crackling { --tint: #ff9248 }
.chiming { --tint: #ff8ad8 }
.chirping { --tint: #b5e655 }
.whooshing { --tint: #7fdde6 }
.rumbling { --tint: #cbb39a }

.silence, .no-way { --tint: #ff6b72 }
.drowned, .missed { --tint: #ffa14a }
.alike { --tint: #ffdf4f }

.token {
  display: inline-grid;
  place-items: center;
  flex: none;
  width: 1.75rem;
  height: 1.75rem;
  border-radius: 50%;
  background: var(--night);
  color: var(--tint, #fff);
  font-size: 0.8rem;
  font-weight: 700;
}
