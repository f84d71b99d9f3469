.people { display: flex; height: 5px; border-radius: 3px; overflow: hidden; background: #2c434e }
.people span { transition: width 0.4s }
.sheltered { background: var(--safe) }
.traveling { background: var(--moving) }
.booked { background: repeating-linear-gradient(120deg, var(--moving) 0 2px, transparent 2px 5px) }
