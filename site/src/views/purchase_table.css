/* Its height is fixed, so that the search box stays put as the rows thin out. */
.purchases {
  width: 46rem;
  height: 46rem;
  align-content: start;
  /* A new page of rows leaves room above it for the heading and the filter. */
  scroll-padding-top: 8rem;
}

.shop {
  overflow-wrap: anywhere;
  white-space: pre-wrap;
}
