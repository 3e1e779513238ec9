.choices { display: grid; gap: 6px }
.choices :global(button) { width: 100% }
