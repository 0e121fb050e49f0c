canvas {
  display: block;
  width: 100%;
  height: 106px;
  margin-top: 0.35rem;
}
