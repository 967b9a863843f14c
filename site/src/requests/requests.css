.introductions { display: grid; gap: 2.5rem; padding-top: 0.75rem }
.introduction { display: grid; gap: 0.8rem }
.introduction h2, .alert { margin: 0; max-width: none }

.letters {
  display: grid;
  grid-template-columns: repeat(auto-fill, minmax(min(18rem, 100%), 1fr));
  gap: 0.8rem;
  margin: 0;
  padding: 0;
  list-style: none;
}
