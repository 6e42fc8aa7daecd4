.open-house {
  display: grid;
  flex: 1;
  grid-template: minmax(520px, 1fr) / minmax(0, 1fr) 370px;
  gap: 16px;
}

canvas {
  position: absolute;
  width: 100%;
  height: 100%;
}

.directory {
  display: flex;
  flex-direction: column;
  gap: 10px;
  padding: 16px 10px 12px;
  border-radius: 14px;
  background: var(--panel);
  contain: size;
}

hgroup {
  padding: 0 10px;
}

h2 {
  font-family: var(--font-heading);
  font-size: 1.9rem;
  font-weight: 500;
  outline: none;
}

h2 em {
  color: var(--lamp);
}

hgroup p {
  margin: 2px 0 0;
  color: var(--haze);
  font-size: 0.85rem;
}

ol {
  display: flex;
  flex: 1;
  flex-direction: column;
  margin: 0;
  padding: 0;
  overflow-y: auto;
}

li {
  display: grid;
  flex: 1 0 auto;
  grid-template-columns: 26px 1fr;
  column-gap: 12px;
  align-content: center;
  align-items: center;
  max-height: 68px;
  margin: 0;
  padding: 2px 10px;
  border-radius: 8px;
  line-height: 1.2;
}

li.chosen {
  background: var(--edge);
}

li span {
  display: grid;
  grid-row: span 2;
  place-items: center;
  height: 30px;
  border-radius: 4px;
  background: var(--night);
  color: var(--haze);
  font-weight: 700;
  transition: background 0.3s;
}

li.lit span {
  background: var(--lamp);
  box-shadow: 0 0 12px rgb(255 196 104 / 0.4);
  color: var(--night);
}

li i {
  color: var(--haze);
  font-family: var(--font-heading);
  font-size: 0.95rem;
}

footer {
  display: flex;
  gap: 8px;
}

footer > * {
  flex: auto;
  min-height: 44px;
}

@media (max-width: 900px) {
  .open-house {
    grid-template: max(440px, 62dvh) auto / minmax(0, 1fr);
    gap: 8px;
  }

  .directory {
    contain: none;
  }

  li {
    padding-block: 6px;
  }
}
