.hour-tabs {
  display: flex;
  flex: 1;
  flex-direction: column;
  min-width: 0;
  overflow: hidden;
  border-radius: 14px;
  background: var(--panel);
}

.hour-tabs :global([role="tablist"]) {
  flex: none;
  gap: 0;
  margin: 0;
}

.hour-tabs :global([role="tab"]) {
  flex: 1;
  justify-content: center;
  min-height: 40px;
  font: italic 1.1rem var(--font-heading);
}

.hour-tabs :global([role="tabpanel"]) {
  position: relative;
  display: flex;
  flex: 1;
  margin: 0;
  padding: 0;
}
