article {
  position: absolute;
  top: 0.7rem;
  left: 0.7rem;
  max-height: calc(100% - 1.4rem);
  padding: 0.6em 0.9em;
  overflow-y: auto;
  border-radius: 0.3em;
  outline: 1px dashed #8f6d45;
  outline-offset: -4px;
  font: clamp(10px, 1.6cqw, 15px)/1.35 var(--font-heading);
  color: #33241a;
  background: var(--cream);
  box-shadow: 0 3px 14px rgb(0 0 0 / 0.45);
}

h3 { margin: 0; font: inherit; font-size: 1.1em; font-style: italic; }
ol { margin: 0.3em 0; padding: 0; list-style: none; }
li { margin: 0; transition: opacity 0.3s; }
.ahead { opacity: 0.45; }
button { font: inherit; color: #8a3524; }
