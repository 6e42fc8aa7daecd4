/* The height is fixed, so that a longer message never moves the tower under the pointer. */
.desk {
  display: flex;
  flex: none;
  gap: 20px;
  height: 112px;
}

.sizes {
  display: flex;
  flex: none;
  flex-direction: column;
  justify-content: space-between;
  width: 272px;
}

h2 {
  margin: 0;
  color: var(--haze);
  font: 600 0.72rem var(--font-sans);
  letter-spacing: 0.1em;
  text-transform: uppercase;
}

ul {
  display: flex;
  flex-wrap: wrap;
  gap: 5px;
  margin: 0;
  padding: 0;
  list-style: none;
}

li {
  display: grid;
  place-items: center;
  width: 34px;
  height: 32px;
  border-radius: 6px;
  background: var(--paper);
  color: var(--night);
  font-size: 1.1rem;
  font-weight: 700;
}

li.walled {
  color: rgb(255 255 255 / 0.85);
  font-weight: 400;
  text-decoration: line-through;
}

.progress {
  margin: 0;
  color: var(--haze);
  font-size: 0.78rem;
  white-space: nowrap;
}

.tools {
  display: grid;
  flex: none;
  gap: 8px;
  align-content: center;
}

.tools div {
  display: flex;
  gap: 8px;
}

.tools button {
  flex: auto;
  min-height: 44px;
}

.message {
  display: flex;
  flex: 1;
  align-items: center;
  gap: 16px;
  min-width: 0;
  padding: 8px 20px;
  overflow-y: auto;
  border: 1px solid var(--edge);
  border-radius: 14px;
  background: var(--panel);
}

.message.is-warning {
  border-color: var(--alarm);
}

.message > div {
  flex: 1;
  margin: auto 0;
}

.message p {
  margin: 0;
  font: 1.2rem / 1.3 var(--font-heading);
}

.message button {
  flex: none;
}

.legend {
  display: flex;
  flex-wrap: wrap;
  gap: 2px 18px;
  margin-top: 8px;
  color: var(--haze);
  font-size: 0.82rem;
}

.legend .wall { color: var(--wall) }
.legend .tie { color: var(--link) }
.legend .lamp { color: var(--lamp) }
