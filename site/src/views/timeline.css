div {
  margin-top: 0.35rem;
  cursor: pointer;
  touch-action: manipulation;
  user-select: none;
}

canvas {
  display: block;
  width: 100%;
  height: 106px;
}
