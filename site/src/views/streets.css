section {
  display: flex;
  flex-wrap: wrap;
  align-items: baseline;
  justify-content: space-between;
  gap: 6px;
  margin-top: 16px;
}

h3 {
  margin: 0;
  font: italic 1.2rem var(--font-heading);
}

p {
  margin: 0;
  color: var(--haze);
  font-size: 0.78rem;
}

.doors {
  display: grid;
  grid-template-columns: repeat(8, 1fr);
  gap: 6px;
  width: 100%;
}

/* Each link is a little building, whose windows light up once it's solved. */
.door {
  --brick: var(--edge);
  --glass: var(--night);
  display: grid;
  justify-items: center;
  padding-top: 7px;
  border-radius: 4px 4px 0 0;
  background: var(--brick);
  color: var(--paper);
  font-size: 0.85rem;
  font-weight: 700;
  text-decoration: none;
}

.door::before {
  width: 25px;
  height: calc(var(--floors) * 7px);
  background:
    repeating-linear-gradient(90deg, transparent 0 4px, var(--brick) 4px 7px),
    repeating-linear-gradient(var(--glass) 0 4px, var(--brick) 4px 7px);
  content: "";
}

.door span {
  display: flex;
  align-items: center;
  gap: 2px;
}

.door :global(svg) {
  width: 1em;
  height: 1em;
}

.door:hover {
  --brick: #4a5088;
}

.door.is-solved {
  --glass: var(--lamp);
}

.door[aria-current] {
  box-shadow: 0 0 0 2px var(--wall);
}

/* On a phone, one door's width holds only two figures beside a pencil or a check. */
@media (max-width: 600px) {
  .door.is-wide {
    grid-column: span 2;
  }
}
