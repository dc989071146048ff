.plinth {
  display: grid;
  flex: 1;
  place-items: start center;
  margin-inline: 1%;
  padding: clamp(1.2rem, 0.7rem + 5cqi, 2rem) 0.25rem 0.45rem;
  background: linear-gradient(#8a5a32 0.2rem, #2a190e 0.2rem, #4a2d19 30%, #3a2213);
  border-radius: 0 0 3px 3px;
  box-shadow: 0 0.5rem 0.9rem -0.2rem #0009;
}

.placard {
  display: grid;
  min-width: 52%;
  padding: 0.15rem 2cqi 0.2rem;
  text-align: center;
  line-height: 1.15;
  color: #2a1d10;
  background: linear-gradient(160deg, #f2d892, #d2a650);
  border: 1px solid #f7e5b0;
  border-radius: 3px;
}

strong { font-size: clamp(0.88rem, 5.4cqi, 1.35rem); letter-spacing: 0.14em }
small { font-size: clamp(0.72rem, 3.4cqi, 0.9rem); font-style: italic; color: inherit }

/* The worksheet's mark is drawn over the word, as it is there. */
.name { position: relative; justify-self: center }
.name:has(.mark) { margin-inline: 0.4rem }
.mark { position: absolute; color: #8c1d0e }
.is-circle { inset: -0.15rem -0.45rem -0.1rem -0.55rem; border: 2px solid; border-radius: 1rem }
.is-cross { inset: 50% -0.3rem auto }
.is-cross::before, .is-cross::after { content: ""; position: absolute; inset: 0 0 auto; border-top: 1px solid; rotate: -14deg }
.is-cross::after { rotate: 14deg }

.is-unknown { color: #d9c6ae; background: #2a190e; border: 1px dashed #8b6f55 }
