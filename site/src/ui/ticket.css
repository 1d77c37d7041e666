article {
  display: flex;
  flex: none;
  flex-direction: column;
  box-sizing: border-box;
  max-height: calc(var(--ticket-room) - 1rem);
  margin: 0.5rem;
  padding: 0.6em 0.9em;
  border-radius: 0.3em;
  outline: 1px dashed #8f6d45;
  outline-offset: -4px;
  font: var(--ticket-font-size)/1.35 var(--font-heading);
  color: #33241a;
  background: var(--cream);
  box-shadow: 0 3px 14px rgb(0 0 0 / 0.45);
}

h3 { margin: 0; font: inherit; font-size: 1.1em; font-style: italic; }
ol { margin: 0.3em 0; padding: 0; overflow-y: auto; list-style: none; scrollbar-color: #8f6d45 transparent; }
li { margin: 0; transition: opacity 0.3s; }
.ahead { opacity: 0.45; }
button { align-self: start; font: inherit; color: #8a3524; }

/* In a short window, it still needs room for some lines below what's wrong. */
.question { --full-height: max(var(--ticket-room) - 1rem, 17em); max-height: var(--full-height); }
.question > button { margin-top: auto; }
.refused { background: #e2edf5; }
#wrong { margin-top: 0.3em; }
#wrong p { margin: 0; }
#wrong strong { color: #2f6114; }
.refused #wrong strong, .held { color: #9c1f12; }
#wrong + ol { border-top: 1px dashed #8f6d45; }
