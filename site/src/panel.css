aside { display: flex; flex-direction: column; gap: 8px; min-height: 0 }

.speech { display: flex; align-items: center; gap: 10px; flex: none }
.speech svg { width: 60px; height: 60px; flex: none }

/* Its height is fixed, so that the cards don't move under a finger when the words change. */
.speech p {
  position: relative;
  flex: 1;
  height: 84px;
  margin: 0 4px 0 0;
  padding: 0 14px;
  align-content: center;
  border-radius: 16px;
  background: white;
  font-size: 1rem;
  font-weight: 600;
  line-height: 1.3;
  filter: drop-shadow(0 1px 2px #2c401a38);
}

.speech p::before {
  content: "";
  position: absolute;
  top: calc(50% - 7px);
  left: -6px;
  width: 14px;
  height: 14px;
  rotate: 45deg;
  background: white;
}

section { display: grid; align-content: start; gap: 6px; padding: 4px; overflow-y: auto }
section[inert] { opacity: 0.35 }
