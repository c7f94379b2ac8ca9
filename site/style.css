@import "stet/look";
@import "./styles/chart.css";
@import "./styles/forms.css";
@import "./styles/logbook.css";
@import "./styles/plans.css";

@palette { color: #1769b5; gray: cool }

:root {
  --radius: 10px;
  --current: light-dark(#17875f, #3fc08f);
  --closing: light-dark(#d97a06, #f3a73b);
  --lapsed: light-dark(#c9362f, #f47c74);
  --pencil: light-dark(#69727d, #a3adb9);
  --planned: light-dark(#2b7fd0, #6db3f5);
  --weekend: light-dark(#a23bc4, #d48ff0);
  --paper: light-dark(#f1f6fb, #0c131b);
  --sheet: light-dark(#fff, #151e29);
}

html, body { margin: 0; background: var(--paper) }

.page-width {
  box-sizing: border-box;
  width: 100%;
  max-width: 74rem;
  margin-inline: auto;
  padding-inline: 1.5rem;
}

main.page-width { padding-block: 1.5rem 3rem }

.card {
  /* The table takes its background from these. */
  --card: var(--sheet);
  --background: var(--sheet);
  border: 1px solid var(--border);
  background: var(--sheet);
}

.sky {
  color: #fff;
  background: linear-gradient(170deg, light-dark(#0d4683, #081c36), light-dark(#2479c2, #14477a));
}

.sky .page-width {
  display: grid;
  gap: 1.25rem;
  padding-block: 1rem 0;
  background: url(/glider.svg) no-repeat right 11rem top 1rem / 24rem;
}

.brand {
  display: flex;
  align-items: center;
  gap: 0.6rem;
  margin: 0;
  color: inherit;
  font-weight: 600;
}

.brand img { width: 1.9rem }

.sky .row button {
  border: 0;
  background: #fff;
  color: #0d4683;
  font-weight: 600;
}

.sky .row button:hover { background: #e2effc }
.sky :focus-visible { outline: 2px solid #ffd98a; outline-offset: 2px }

.headline { max-width: 40rem }

.headline h1 {
  margin: 0 0 0.35rem;
  color: inherit;
  font-size: 1.9rem;
  line-height: 1.15;
}

.headline p { margin: 0; color: #e2effc; font-size: 1.02rem }

.sky [role="tablist"] {
  display: flex;
  gap: 0.25rem;
  width: auto;
  height: auto;
  padding: 0;
  border: 0;
  background: none;
  box-shadow: none;
}

.sky [role="tab"] {
  margin: 0;
  padding: 0.6rem 1.1rem;
  height: auto;
  border: 0;
  border-radius: var(--radius) var(--radius) 0 0;
  color: #e2effc;
  font-weight: 600;
  box-shadow: none;
}

.sky [role="tab"]:hover { background: #ffffff22 }
.sky [role="tab"][aria-selected="true"] { background: var(--paper); color: var(--foreground) }

[role="tabpanel"] { margin: 0; padding: 0 }
.stack > * { min-width: 0 }
.card h2 { margin: 0; font-size: 1.1rem }
.card p { margin: 0 }

.row-buttons {
  display: flex;
  align-items: center;
  justify-content: end;
  gap: 0.15rem;
}

.row-buttons button { flex: none; margin: 0 }

.notice {
  display: flex;
  flex-wrap: wrap;
  align-items: center;
  justify-content: space-between;
  gap: 0.5rem 1rem;
  padding: 0.5rem 0.5rem 0.5rem 1.25rem;
  border: 1px dashed var(--primary-text);
  border-radius: var(--radius);
}

.notice p { margin: 0 }

.unread { display: flex; flex-wrap: wrap; align-items: center; gap: 0.5rem }
.unread p { flex: 1 1 18rem; margin: 0 }

@media (max-width: 70rem) {
  .sky .page-width { background: none }
}

@media (max-width: 44rem) {
  .page-width { padding-inline: 0.75rem }
  .headline h1 { font-size: 1.45rem }
}
