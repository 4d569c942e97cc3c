.lists { display: grid; grid-template-columns: repeat(auto-fit, minmax(13rem, 1fr)); gap: 1rem; align-items: start }
.member { flex: 1; min-width: 0; overflow-wrap: anywhere }
