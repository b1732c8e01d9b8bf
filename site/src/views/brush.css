.brush { position: relative; height: 100%; touch-action: none }

.outline {
  position: absolute;
  outline: 1.5px solid var(--inside);
  background: #ffb43c14;
  box-shadow: 0 0 1.5rem #ffb43c2e;
  pointer-events: none;
}

.outline i { position: absolute; width: 7px; height: 7px; border-radius: 2px; background: #fff3dc }
.outline i:nth-child(1) { top: -4px; left: -4px }
.outline i:nth-child(2) { top: -4px; right: -4px }
.outline i:nth-child(3) { bottom: -4px; left: -4px }
.outline i:nth-child(4) { bottom: -4px; right: -4px }

.outline span {
  position: absolute;
  z-index: 2;
  bottom: calc(100% + 5px);
  left: 0;
  padding: 0 0.4rem;
  border-radius: 0.25rem;
  background: var(--inside);
  color: var(--night);
  font-weight: 700;
}

.near-right span { right: 0; left: auto }
.near-top span { top: calc(100% + 5px); bottom: auto }
