.tools { display: flex; flex-wrap: wrap; gap: 0.4rem }
button { flex: 1 1 auto; gap: 0.3rem; min-height: 2.5rem; padding-inline: 0.3rem; font-size: 0.92rem }
