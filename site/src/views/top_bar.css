header { display: flex; align-items: center; gap: clamp(0.4rem, 2vw, 1.25rem); padding-block: 0.6rem }
.brand { flex: none; font-size: 1.15rem }
.tools { display: flex; margin-inline-start: auto }
