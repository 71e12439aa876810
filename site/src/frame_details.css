.frame-details {
  display: flex;
  flex-wrap: wrap;
  align-items: center;
  gap: 0.75rem 1.75rem;
  padding-top: 1rem;
  border-top: 1px solid var(--border);
}

.where { min-width: 11rem }
.where strong { font: 600 1.25rem ui-monospace, monospace }
