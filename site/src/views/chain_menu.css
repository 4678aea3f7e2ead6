.chain-menu { flex: 0 1 auto; min-width: 0; border: 1px solid var(--border); background: var(--card); font-weight: 600 }
.chain-name { overflow: hidden; text-overflow: ellipsis; white-space: nowrap }
