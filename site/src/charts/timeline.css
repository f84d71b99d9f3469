.timeline { display: grid; gap: 6px; min-width: 660px; padding: 4px 24px 6px 56px; font-size: 0.8rem }
.field { position: relative; padding-top: 20px }

.hour { position: absolute; top: 0; bottom: 0; translate: -50%; color: var(--muted-foreground) }
.hour::after { content: ""; position: absolute; inset: 18px auto 0 50%; border-left: 1px solid #1d313b }
.hour.odd { color: transparent }
.now { position: absolute; top: 17px; bottom: 0; border-left: 1.5px solid var(--foreground) }

.deadlines { height: 58px }
.deadline { position: absolute; bottom: 0; margin-top: 20px; border-left: 1px dashed var(--risk); color: var(--risk) }
.deadline > span { position: absolute; top: 0; left: 0; z-index: 1; padding: 0 4px; background: var(--panel); line-height: 14px; white-space: nowrap }
.deadline.late-in-night > span { right: 1px; left: auto }
.deadline.met { --risk: #4f9c80 }

.lane { position: relative; height: 26px }
.lane-name { position: absolute; bottom: -1px; left: -44px; color: var(--bus); font-weight: 600 }
.whence { position: absolute; bottom: 12px; overflow: hidden; padding-right: 3px; line-height: 1.35; text-overflow: ellipsis; white-space: nowrap }
.whence.planned { color: var(--muted-foreground) }

.stint { position: absolute; bottom: 1px; height: 11px }
.stint.planned { opacity: 0.42 }
.stint:focus-visible { z-index: 2; outline: 2px solid var(--foreground); outline-offset: 1px }
.is-fetching { background: linear-gradient(var(--bus) 0 0) center / 100% 2px no-repeat }
.is-waiting { background: radial-gradient(var(--bus) 1px, transparent 1.4px) center / 5px 100% repeat-x }
.is-boarding { background: repeating-linear-gradient(120deg, var(--bus) 0 2px, transparent 2px 4px) }
.is-carrying { border-radius: 0 3px 3px 0; background: var(--bus) }
.is-reading { box-sizing: border-box; border: 1.5px solid var(--bus); border-radius: 3px }
.is-stuck { background: var(--urgent) }

.key { display: flex; flex-wrap: wrap; gap: 0 10px; margin: 0 0 0 -44px; padding: 0; list-style: none; color: var(--muted-foreground) }
.key li { display: flex; align-items: center; gap: 5px; margin: 0 }
.key .stint { position: static; width: 18px; --bus: var(--clear) }
