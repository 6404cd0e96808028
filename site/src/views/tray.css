section {
  display: flex;
  flex-wrap: wrap;
  gap: 0.55rem 0.45rem;
  justify-content: center;
  padding: 0.85rem 0.75rem 0.5rem;
  border-radius: 14px;
  background: #a3d0c1;
  box-shadow: inset 0 2px 6px rgb(0 60 45 / 0.3), 0 1px 0 rgb(255 255 255 / 0.6);
}

.fits { text-decoration: underline 2px var(--berry); text-underline-offset: 4px }

.next {
  min-height: 0;
  height: 2.1rem;
  border: 0;
  border-radius: 2rem;
  background: var(--pine);
  box-shadow: 1px 2px 0 #123a2e;
  color: #fff;
  font-size: 0.85rem;
}

p { flex-basis: 100%; margin: 0; color: #1d4a3d; font-size: 0.8rem; text-align: center }

@media (max-width: 48rem) {
  section { gap: 0.4rem 0.3rem; padding-inline: 0.3rem }
}
