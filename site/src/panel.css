aside { grid-area: panel; display: flex; flex-direction: column; gap: 8px; min-height: 0 }

.speech { container-type: inline-size; display: flex; align-items: center; gap: 10px; flex: none }
.speech svg { width: 60px; height: 60px; flex: none }

/* Its height is fixed, so that the cards don't move under a finger when the words change. */
.speech p {
  position: relative;
  flex: 1;
  height: 84px;
  margin: 0 4px 0 0;
  padding: 0 14px;
  align-content: center;
  border-radius: 16px;
  background: white;
  font-size: 1rem;
  font-weight: 600;
  line-height: 1.3;
  filter: drop-shadow(0 1px 2px #2c401a38);
}

.speech p::before {
  content: "";
  position: absolute;
  top: calc(50% - 7px);
  left: -6px;
  width: 14px;
  height: 14px;
  rotate: 45deg;
  background: white;
}

.refusing p, .refusing p::before { background: #ffe9e0 }

.workbench { display: flex; flex-direction: column; min-height: 0; user-select: none }
section { container-type: inline-size; padding: 4px 4px 10px; overflow-y: auto; outline: none }

/* A control that gets the focus is scrolled out from behind the tray. */
section :global(*) { scroll-margin-bottom: 64px }
section :global(.repeat) { scroll-margin-bottom: 130px }

[inert] { opacity: 0.35 }

.ideas { display: flex; flex-wrap: wrap; gap: 6px; padding: 0 4px 3px }
.ideas button { flex: 1; min-height: 40px; font-weight: 700 }
.ideas button:not(.primary) { background: white; color: var(--ink); box-shadow: 0 0 0 1px #0002 }
.ideas button:not(.primary):hover { background: #ffe08a }

.how { display: grid; gap: 10px; margin: 8px 4px 4px; padding: 0; list-style: none }
.how li { display: flex; align-items: center; gap: 18px; padding: 18px; border-radius: 16px }
.how li:nth-child(1) { background: #e2f1fc; color: #14609c }
.how li:nth-child(2) { background: #ffeab0; color: #6f4e00 }
.how li:nth-child(3) { background: #ffe9e0; color: #ad3a24 }
.how :global(svg) { flex: none; width: 36px; height: 36px }
.how p { margin: 0 }
.how b { display: block; font-size: 1.15rem }

@media (max-width: 420px) {
  .speech svg { width: 46px; height: 46px }
  .speech p { padding: 0 10px; font-size: 0.92rem }
}

@media (max-height: 520px) and (orientation: landscape) {
  aside { overflow-y: auto }
  .workbench { flex: none }
  .refusing { position: sticky; top: 0; z-index: 2; pointer-events: none }
  .speech p { font-size: 0.92rem }
}

@container (max-width: 350px) {
  .speech svg { width: 46px; height: 46px }
  .speech p { height: 96px; padding: 0 10px; font-size: 0.85rem }
}
