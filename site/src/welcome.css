.welcome {
  display: grid;
  grid-template-columns: repeat(auto-fit, minmax(min(20rem, 100%), 1fr));
  gap: 1.5rem;
  align-content: center;
  align-items: center;
  max-width: 60rem;
  min-height: 100dvh;
  margin-inline: auto;
  padding: 1rem;
}

.pitch { padding: clamp(1.25rem, 4vw, 2.5rem); background: linear-gradient(150deg, #34196e, #17141f 70%) }
.pitch h1 { font-size: clamp(1.5rem, 3vw, 2.125rem); line-height: 1.15 }
.use { display: flex; align-items: center; gap: 0.875rem }
