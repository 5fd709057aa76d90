/* Its height is fixed, so that the search box stays put as the rows thin out. */
.purchases {
  width: 46rem;
  height: 46rem;
  align-content: start;
}
