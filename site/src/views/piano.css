.piano { display: grid; gap: 0.5rem; }
.keys { display: flex; height: 5.75rem; border-top: 4px solid #8d1c1d; }

.key {
  display: flex;
  flex: 1;
  flex-direction: column;
  align-items: center;
  justify-content: end;
  gap: 2px;
  min-width: 0;
  height: 100%;
  padding: 0 0 3px;
  border-radius: 0 0 4px 4px;
  background: #f5edd9;
  box-shadow: inset -1px 0 0 #0006;
  color: var(--ink);
  font-size: 0.68rem;
  line-height: 1.1;
  cursor: pointer;
  touch-action: manipulation;
}

.key.black { z-index: 1; flex: 0 0 5%; height: 56%; margin-inline: -2.5%; background: #1a1311; }
.key:hover { background: var(--brass); }
.dot { width: 7px; height: 7px; border-radius: 50%; background: var(--tone); box-shadow: 0 0 0 1px #0005; }

.tools { display: flex; align-items: center; gap: 0.35rem; }
.tools .muted { flex: 1; font-size: 0.8rem; }
