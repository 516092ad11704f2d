input { flex: 1 1 100% }
