.ledger {
  display: grid;
  gap: 0.7rem;
  font-size: 0.8rem;
  font-variant-numeric: tabular-nums;
}

h3 {
  display: flex;
  justify-content: space-between;
  margin: 0;
  font-size: 0.95rem;
}

.bar {
  display: flex;
  height: 8px;
  margin: 0.3rem 0;
  overflow: hidden;
  border-radius: 4px;
}

dl {
  display: grid;
  grid-template-columns: 1fr auto;
  gap: 0;
  margin: 0;
  line-height: 1.45;
}

dt { color: var(--faint); }

dd {
  margin: 0;
  text-align: end;
}

dt i {
  display: inline-block;
  width: 0.6rem;
  height: 0.6rem;
  margin-inline-end: 0.4rem;
  border-radius: 2px;
}

.opening { background: #8b94b8; }
.spring { background: #3f7fd6; }
.kettle { background: #2fa9a4; }
.heron_chamber { background: #3f88a6; }
.wren_chamber { background: #b5664a; }
.heron_vent { background: var(--heron); }
.wren_vent { background: var(--wren); }
.creek { background: #8fb573; }
