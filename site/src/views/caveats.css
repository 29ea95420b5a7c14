.caveat { display: block; font-size: var(--caveat-size, 1em); line-height: 1.25; color: var(--warning); }
