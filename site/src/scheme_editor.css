.design { display: grid; grid-template-columns: repeat(auto-fit, minmax(15rem, 1fr)); gap: 1.5rem; align-items: start }
.pickers { display: grid; grid-template-columns: repeat(4, 1fr); gap: 0.5rem }
.pickers :global(input) { width: 100% }
