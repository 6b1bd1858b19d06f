/* It hangs from the top, so that Keep stays where it is as the list grows. */
.shelf {
  width: min(36rem, 100vw - 1rem);
  max-width: none;
  max-height: calc(100dvh - 1rem);
  margin-block: 0.5rem auto;
  padding: 1rem;
}

header { display: flex; align-items: center; gap: 0.25rem; margin-bottom: 0.5rem; }
h2 { flex: 1; margin: 0; }

.present { display: flex; flex-flow: row wrap; gap: 0.5rem; }
.present input { flex: 1 1 8rem; width: 0; }

.notice { margin: 0.5rem 0 0; color: var(--gold); overflow-wrap: anywhere; }

ul { margin: 0; padding: 0; list-style: none; outline: none; }
li { display: flex; flex-wrap: wrap; align-items: center; gap: 0.25rem 0.75rem; margin: 0; padding: 0.5rem 0; }
li + li { border-top: 1px solid #fff2; }

.portrait, canvas { flex: none; width: 4rem; height: 4rem; border-radius: 0.5rem; background: #03040c; }
canvas { display: block; }
.words { display: grid; flex: 1 1 10rem; min-width: 0; overflow-wrap: anywhere; }
.buttons { display: flex; gap: 0.25rem; margin-left: auto; }
