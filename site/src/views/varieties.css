.varieties { display: grid; grid-template-columns: repeat(auto-fill, minmax(min(22rem, 100%), 1fr)); gap: 0.8rem; }
.variety { --bloom-width: 4rem; padding: 1rem; border: 1px solid var(--border); border-radius: 1rem; background: var(--card); }
header { display: flex; gap: 0.3rem; align-items: center; margin-bottom: 0.7rem; }
header > div { flex: 1; overflow-wrap: anywhere; }
h2 { font-size: 1.4rem; }
.pace { display: grid; grid-template-columns: 7.5rem 1fr 3.2rem; align-items: center; padding-block: 0.15rem; }
.pace > div { height: 0.6rem; border-radius: 0.3rem; background: var(--tone); }
.pace > b { text-align: end; }
