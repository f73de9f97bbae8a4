.shield {
  position: fixed;
  z-index: 2;
  border-radius: 50%;
  translate: -50% -50%;
  cursor: pointer;
}
