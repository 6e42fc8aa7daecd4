.lead {
  font: 1.1rem / 1.35 var(--font-heading);
}

h3 {
  margin: 16px 0 6px;
  color: var(--haze);
  font: 600 0.72rem var(--font-sans);
  letter-spacing: 0.1em;
  text-transform: uppercase;
}

ul {
  margin: 0;
  padding-left: 18px;
}

li {
  margin: 3px 0;
}

p {
  margin: 10px 0;
}
