.notice { margin: 0; font-size: 1.15rem; font-style: italic; text-align: center; text-wrap: balance; }
.notice[role="alert"] { color: var(--cruel); }
