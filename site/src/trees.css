.tree { flex: 1; min-height: 0; padding: 0; }
