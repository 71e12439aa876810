/* It's held at the top, so that its fields stay still while the preview grows and shrinks. */
.roomy { width: 46rem; margin-top: 6vh }

.kept { --bar: var(--foreground) }
.people { display: grid; gap: 0.5rem }
