/* A finger's second tap can land well to one side of its first. */
.shield { position: fixed; width: 5rem; height: 5rem; translate: -50% -50%; touch-action: none; }
