@import "stet/look";

@palette { color: #a9c25d; gray: warm }

:root {
  --font-heading: "Iowan Old Style", "Palatino Linotype", Palatino, Georgia, serif;
  --radius: 6px;
  --earth: #1e2418;
  --chalk: #efe7d2;
  --faint: #b3b39b;
  --leaf: #b5d068;
  --rust: #ff9370;
  --rule: #ffffff1f;
}

body { margin: 0; background: var(--earth) }

main {
  display: flex;
  flex-direction: column;
  min-height: 100dvh;
  background: var(--earth);
  color: var(--chalk);
}

main > header {
  display: flex;
  flex-wrap: wrap;
  align-items: center;
  gap: 0.5rem 1.5rem;
  padding: 0.6rem 1.5rem;
}

h1 { margin: 0; font-size: 1.1rem; font-weight: 400; letter-spacing: 0.14em; text-transform: uppercase }
