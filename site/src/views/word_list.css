.heads { display: grid; grid-template-columns: repeat(auto-fit, minmax(7.5rem, 1fr)); gap: 1rem }
h3 { margin: 0 0 0.4rem; font-size: 1.15rem }
.tag { box-shadow: 0 0 0 1px #33261a55 }
ul { margin: 0; padding: 0; list-style: none }

li {
  display: flex;
  flex-wrap: wrap;
  align-items: baseline;
  gap: 0 0.45rem;
  margin: 0;
  padding: 0.2rem 0;
  line-height: 1.25;
  border-top: 1px solid #7c623840;
}

strong { letter-spacing: 0.06em }
small { font-style: italic; color: var(--pencil) }
