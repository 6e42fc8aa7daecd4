@import "stet/look";

@palette { color: #ffc468; gray: cool }

:root {
  color-scheme: dark;
  --radius: 10px;
  --font-heading: "Iowan Old Style", "Palatino Linotype", Palatino, Georgia, "Liberation Serif", serif;
  --night: #0b0d1f;
  --panel: #161932;
  --edge: #31365e;
  --paper: #f3eee4;
  --haze: #aeb1d2;
  --lamp: #ffd580;
  --wall: #7ef0d8;
  --link: #ff9fd0;
  --alarm: #ff7d8c;
}

body {
  background: var(--night);
  color: var(--paper);
}

main {
  display: flex;
  flex-direction: column;
  gap: 12px;
  max-width: 1680px;
  min-height: min(100dvh, 1200px);
  margin: 0 auto;
  padding: 12px 16px;
  background: none;
  color: inherit;
}

button:not(.primary, .ghost, .plain, [role="tab"]) {
  border-color: transparent;
  background: var(--edge);
  color: var(--paper);
}

button:not(.primary, .ghost, .plain, [role="tab"]):hover {
  background: #414777;
}

button:not(.primary, .ghost, .plain, [role="tab"])[aria-pressed="true"] {
  background: var(--paper);
  color: var(--night);
}

main > header {
  display: flex;
  align-items: center;
  gap: 8px;
}

h1 {
  margin: 0 auto 0 0;
  font-size: 1.75rem;
  font-weight: 500;
  line-height: 1;
}

h1 em {
  color: var(--lamp);
  white-space: nowrap;
}

b.wall { color: var(--wall) }
b.tie { color: var(--link) }
b.lamp { color: var(--lamp) }

dialog {
  width: min(100vw - 16px, 540px);
  max-width: none;
  border: 1px solid var(--edge);
  background: var(--panel);
  color: var(--paper);
}

dialog header {
  display: flex;
  align-items: center;
  justify-content: space-between;
  margin: 0;
}

dialog h2 {
  margin: 0;
  font: 1.6rem var(--font-heading);
}

@media (max-width: 900px) {
  main {
    gap: 8px;
    padding: 8px;
  }
}

@media (max-width: 600px) {
  h1 {
    font-size: 1.05rem;
    white-space: nowrap;
  }

  h1 em {
    display: block;
  }

  main > header {
    gap: 2px;
  }

  /* An address that's too long for the row takes two lines, in a button of the same height. */
  button.address {
    flex-shrink: 1;
    margin-left: 6px;
    padding-inline: 8px;
    line-height: 1.05;
    white-space: normal;
  }
}
