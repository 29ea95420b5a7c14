.ruled-heading { margin-bottom: 0; }

ul { margin: 0; padding: 0; list-style: none; }

li {
  position: relative;
  display: flex;
  align-items: center;
  gap: 0.7rem;
  margin: 0;
  padding: 0.35rem 0.25rem;
  border-bottom: 1px solid var(--rule);
  line-height: 1.25;
}

li > div { display: grid; flex: 1; --caveat-size: 0.78rem; }
small, .code { font-size: 0.78rem; color: var(--muted-foreground); }
.unit-name { font: 600 1.05rem/1.25 var(--font-heading); color: inherit; text-decoration: none; }
.unit-name::after { content: ""; position: absolute; inset: 0; }
.code::after { content: " ›"; }
li:hover { background: var(--card); }
li:hover .unit-name { color: var(--primary-text); text-decoration: underline; }
details { margin-top: 0.75rem; padding: 0; border: 0; background: none; }
.none { padding-top: 0.75rem; }
