@media screen {
  .print-preview {
    display: grid;
    grid-template-columns: minmax(0, 52rem);
    place-content: start center;
    gap: 1.5rem;
    padding: 1.5rem 0.75rem;
    overflow-y: auto;
  }
  .put-away { display: none }
  .controls {
    display: flex;
    flex-wrap: wrap;
    align-items: center;
    justify-content: space-between;
    gap: 1rem;
  }
}

@media print {
  .controls { display: none }
}
