.day-monday { --ink: #0e9f8a; }
.day-tuesday { --ink: #ee8a12; }
.day-wednesday { --ink: #3478e5; }
.day-thursday { --ink: #d94f9b; }
.day-friday { --ink: #8659d9; }
.day-saturday { --ink: #86a313; }
.day-sunday { --ink: #a3683c; }

.day-key { display: grid; gap: 0.5rem; margin: 0; padding: 0; list-style: none; --ink: var(--verge); }
.day-key li { display: flex; align-items: center; gap: 0.6rem; margin: 0; }
.day-key b { margin-inline-start: auto; font-variant-numeric: tabular-nums; }
