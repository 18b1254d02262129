input { min-width: 0; width: 100% }
