.title {
  width: 100%;
  height: 2rem;
  min-height: 0;
  padding: 0;
  border: 0;
  border-radius: 2px;
  background: none;
  box-shadow: none;
  font: 600 1.4rem var(--font-heading);
}

select { width: auto; }

@media (max-width: 40rem) {
  .title { font-size: 1.1rem; }
}
