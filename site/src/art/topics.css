.topic {
  display: inline-grid;
  flex: none;
  place-items: center;
  width: 1.5em;
  height: 1.5em;
  border-radius: 50%;
  color: white;
}

.topic :global(svg) { width: 1em; height: 1em }
