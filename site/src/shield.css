.shield {
  position: fixed;
  z-index: 2;
  width: 60px;
  height: 60px;
  border-radius: 50%;
  translate: -50% -50%;
  cursor: pointer;
}
