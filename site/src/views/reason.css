.reason {
  max-height: 30dvh;
  overflow-y: auto;
  margin: 0 0 0.5rem;
  padding: 0.35rem 0.6rem;
  line-height: 1.4;
  background: #fffaf0;
  border-left: 4px solid #8a6d35;
}

@media (max-width: 52rem) { .reason { font-size: 0.9rem } }
