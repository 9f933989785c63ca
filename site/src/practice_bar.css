.practice {
  justify-content: space-between;
  min-height: 3.4rem;
  padding: 0.5rem 1rem;
  border: 1px dashed #e3d5ff;
  border-radius: var(--radius);
}

p {
  flex: 1 1 14rem;
  margin: 0;
}

b { color: #e3d5ff; }
