.call, select { flex: 1 }
