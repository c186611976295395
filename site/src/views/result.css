.result {
  position: absolute;
  inset: auto 0.6rem 1rem;
  display: flex;
  align-items: center;
  gap: 1rem;
  max-width: 33rem;
  margin: auto;
  padding: 1rem;
  border-radius: 18px;
  background: var(--deep);
  color: #fff;
  box-shadow: 0 12px 40px #12343b66;
  animation: rise 0.5s;
}

h2 { margin: 0; color: var(--gold); font-size: clamp(1.3rem, 4vw, 2rem) }
p { margin: 0.3rem 0 0.8rem }

svg { flex: 0 0 24%; animation: cheer 0.5s ease-in-out infinite alternate }
svg :global(:is(.guard, text)) { display: none }

@keyframes rise { from { opacity: 0; translate: 0 2rem } }
@keyframes cheer { from { rotate: -9deg } to { rotate: 9deg } }
