.misfit { display: grid; justify-items: start; gap: 0.6rem; width: fit-content }
.misfit p, .misfit ul { margin: 0 }
