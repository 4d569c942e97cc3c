.crate { display: flex; flex-wrap: wrap; gap: .25rem .75rem; align-items: center }
.contents { flex: 1 1 12rem; min-width: 0; overflow-wrap: anywhere }
.contents small { white-space: nowrap }
select { width: 12rem }
