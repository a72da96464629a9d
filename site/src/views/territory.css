.territory { width: min(42rem, 100vw - 1.5rem) }

h2 { margin: 0; outline: none }
p { margin: 0.3rem 0 0; font-size: 0.88rem }
ul { display: grid; gap: 0.5rem; margin: 1rem 0; padding: 0; list-style: none }
li { margin: 0 }
footer { display: flex; align-items: center; justify-content: space-between; gap: 1rem; color: var(--faded) }

.season { display: flex; flex-wrap: wrap; align-items: center; gap: 0.5rem 1rem; margin-top: 1rem; padding: 0.65rem 1rem; border: 1px solid var(--leather); border-radius: 10px }
.season p { flex: 1 1 12rem; margin: 0 }
.best-season { display: block; color: var(--gold) }

.digging {
  display: grid;
  grid-template-columns: 1fr auto;
  gap: 0.1rem 1rem;
  width: 100%;
  padding: 0.65rem 1rem;
  border-radius: 10px;
  background: linear-gradient(100deg, var(--sky));
  color: white;
  font-size: 0.86rem;
  text-align: left;
  white-space: normal;
}

.digging-flat { --sky: #232a55, #74466e }
.digging-gulch { --sky: #123f7a, #26618f }
.digging-pass { --sky: #1e262d, #63543f }
.digging-mesa { --sky: #2a1240, #8f2b41 }
.digging-wash { --sky: #050919, #203a66 }
.digging:hover { filter: brightness(1.25) }
.digging[aria-current="true"] { box-shadow: inset 0 0 0 2px var(--paper) }

strong { font: 700 1.1rem var(--font-heading) }
.record { display: flex; align-items: center; gap: 0.5rem }
.story, .terms { grid-column: 1 / -1 }
.terms { color: var(--gold) }
