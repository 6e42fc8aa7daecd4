.shield {
  position: fixed;
  z-index: 3;
  border-radius: 50%;
  translate: -50% -50%;
}
