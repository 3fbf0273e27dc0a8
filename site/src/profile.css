.profile {
  width: 100%;
  height: 3.25rem;
  padding: 0.3rem 0.5rem 0.4rem;
  border-radius: 0.4rem;
  background: var(--night);
}
rect { fill: var(--tint) }
path { fill: #fff }
