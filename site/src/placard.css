p, h2, ul { margin: 0; padding: 0; }

.name-plate { --board: var(--blue); --line: var(--cream); display: grid; gap: 0.6rem; color: white; text-align: center; }
.name-plate h2 { display: flex; justify-content: center; margin-block: 0.15rem; font-size: 1.7rem; color: var(--cream); }
.words { min-width: 0; }
.address { font-size: 0.8rem; font-weight: 700; letter-spacing: 0.08em; text-transform: uppercase; }
.score { font-weight: 700; color: #ffe08a; font-variant-numeric: tabular-nums; }

.sitter {
  width: clamp(4rem, 100dvh - 41rem, 8.5rem);
  margin-inline: auto;
  padding: 0.5rem 0.4rem 0;
  overflow: hidden;
  border: 3px solid var(--ink);
  border-radius: 45% 45% 0.5rem 0.5rem / 32% 32% 0.5rem 0.5rem;
}

.applause { --board: var(--green); --line: var(--yellow); display: grid; gap: 0.6rem; color: white; text-align: center; }
.applause h3 { display: flex; justify-content: center; margin: 0; font-size: 2.2rem; color: var(--yellow); }
.onward { display: grid; grid-template-columns: 1fr 1fr; gap: 0.5rem; }
.onward button { padding-inline: 0.3rem; }

.advice { margin-bottom: 0.7rem; line-height: 1.4; }
.errand { display: flex; align-items: center; gap: 0.55rem; margin: 0.3rem 0 0; font-size: 0.87rem; line-height: 1.2; }
.errand svg { flex: none; width: 2.1rem; height: 2.1rem; border: 2px solid var(--shop); border-radius: 50%; background: var(--shop-tint); }
.carrier { display: block; font-size: 0.8rem; font-style: italic; }
.errand strong { margin-left: auto; font-size: 0.72rem; letter-spacing: 0.05em; text-transform: uppercase; color: #b3201c; }
.errand.done strong { padding: 0.15rem 0.4rem; border-radius: 3px; background: var(--green); color: white; rotate: -5deg; }

@media (max-width: 54rem) {
  .name-plate { grid-template-columns: auto 1fr; align-items: center; padding-block: 0.7rem; }
  .name-plate h2 { font-size: 1.35rem; margin: 0; }
  .sitter { width: 3.7rem; padding: 0.2rem 0.1rem 0; }
}
