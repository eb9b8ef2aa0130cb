.life { display: grid; grid-template-columns: 1fr auto; align-items: baseline }
.life > p { grid-column: 1 / -1; margin: 0; color: var(--yolk); font-size: .9rem; line-height: 1.2 }
