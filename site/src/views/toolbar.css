select { width: auto }
