/* The height is fixed, so that a longer message never moves the tower under the pointer. One that
   needs more room rises over the street and the lobby, and stops short of the windows. */
.desk {
  --rise: 68px;
  position: relative;
  display: flex;
  flex: none;
  gap: 20px;
  height: 128px;
}

.sizes {
  display: flex;
  flex: none;
  flex-direction: column;
  justify-content: space-between;
  width: 272px;
}

h2 {
  margin: 0;
  color: var(--haze);
  font: 600 0.72rem var(--font-sans);
  letter-spacing: 0.1em;
  text-transform: uppercase;
}

ul {
  display: flex;
  flex-wrap: wrap;
  gap: 5px;
  margin: 0;
  padding: 0;
  list-style: none;
}

li {
  display: grid;
  place-items: center;
  width: 34px;
  height: 32px;
  border-radius: 6px;
  background: var(--paper);
  color: var(--night);
  font-size: 1.1rem;
  font-weight: 700;
}

li.walled {
  background: #2f6468;
  color: rgb(255 255 255 / 0.85);
  font-weight: 400;
  text-decoration: line-through;
}

.progress,
.caveat {
  margin: 0;
  color: var(--haze);
  font-size: 0.78rem;
  white-space: nowrap;
}

/* It keeps its line while it's empty, so that the first tick moves nothing. */
.caveat {
  height: 1.15em;
  color: var(--lamp);
  line-height: 1.15;
}

/* The width is fixed, so that a trial's buttons move nothing else. */
.tools {
  display: grid;
  flex: none;
  gap: 4px;
  align-content: center;
  width: 180px;
}

.tools div {
  display: flex;
  gap: 4px;
}

.tools button {
  flex: auto;
  gap: 4px;
  min-height: 40px;
  padding-inline: 4px;
}

.message {
  display: flex;
  flex: 1;
  align-items: center;
  align-self: flex-end;
  gap: 16px;
  min-width: 0;
  min-height: 100%;
  max-height: calc(100% + var(--rise));
  padding: 8px 20px;
  overflow-y: auto;
  border: 1px solid var(--edge);
  border-radius: 14px;
  background: var(--panel);
}

.message.is-warning {
  border-color: var(--alarm);
}

.message > div {
  flex: 1;
  margin: auto 0;
}

.message p {
  margin: 0;
  font: 1.2rem / 1.3 var(--font-heading);
}

.message button {
  flex: none;
}

.legend {
  display: flex;
  flex-wrap: wrap;
  gap: 2px 18px;
  margin-top: 8px;
  color: var(--haze);
  font-size: 0.82rem;
}

@media (max-width: 1240px) {
  .message p {
    font-size: 1rem;
  }

  .message p.is-long {
    font-size: 0.78rem;
    line-height: 1.08;
  }

  .legend {
    margin-top: 4px;
    column-gap: 12px;
    font-size: 0.72rem;
    line-height: 1.2;
  }
}

@media (max-width: 900px) {
  .desk {
    flex-direction: column;
    justify-content: flex-end;
    gap: 6px;

    /* This adds up the list, the message and the tools. The rems are the list's two lines of type. */
    height: calc(194px + 1.68rem);
  }

  .sizes {
    flex-flow: row wrap;
    gap: 3px 0;
    align-items: baseline;
    width: auto;
    background: var(--night);
    box-shadow: 0 0 0 3px var(--night);
  }

  h2,
  .progress {
    font-size: 0.68rem;
    letter-spacing: 0;
    line-height: 1.15;
  }

  ul {
    flex-wrap: nowrap;
    order: 1;
    gap: 3px;
    width: 100%;
  }

  .caveat {
    order: 2;
    width: 100%;
  }

  li {
    height: 28px;
    font-size: 1rem;
  }

  .message {
    flex: none;
    align-self: stretch;
    gap: 10px;
    min-height: 104px;
    max-height: calc(104px + var(--rise));
    padding: 4px 12px;
  }

  .message p {
    font-size: 0.95rem;
    line-height: 1.22;
  }

  .tools {
    grid-template-columns: repeat(3, minmax(0, 1fr));
    width: auto;
  }

  .tools button {
    min-height: 44px;
  }

  .tools .history {
    gap: 0;
  }
}

/* Seven buttons fit in a row on a phone if their words go under their icons. */
@media (max-width: 600px) {
  .tools button {
    flex-direction: column;
    gap: 2px;
    padding: 0;
    font-size: 0.72rem;
    line-height: 1.1;
  }
}
