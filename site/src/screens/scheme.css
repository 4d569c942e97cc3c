.scheme { display: flex; flex-wrap: wrap; gap: 2rem 3rem; align-items: center; justify-content: center }

figure { --lid-size: 16rem; display: grid; gap: 1.25rem; justify-items: center; margin: 0 }
figcaption { font-size: 1.35rem }

.list { flex: 1 1 24rem; min-width: 0 }
.list li { flex-wrap: wrap }
.kind { flex: 1 1 12rem }
.list button { max-width: 100%; white-space: normal }
