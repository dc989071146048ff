figure { display: grid; gap: 0.4rem; margin-inline: 0; padding: 0.8rem; background: #7c62381f; border-radius: 4px }
figcaption { margin: 0; font-size: 1rem; font-style: italic; text-align: center; color: inherit }
.words { display: flex; justify-content: center; gap: 1.5rem; font-size: 1.25rem }
.word { display: flex; gap: 2px }
ul { display: grid; gap: 0.3rem }
