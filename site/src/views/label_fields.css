.label-fields {
  display: grid;
  grid-template-columns: minmax(0, 2fr) minmax(0, 3fr);
  align-items: start;
  gap: 0.75rem;
}

label { margin: 0 }
input, select { width: 100%; min-width: 0 }
