.shield {
  position: fixed;
  z-index: 3;
  width: 80px;
  height: 80px;
  border-radius: 50%;
  translate: -50% -50%;
}
