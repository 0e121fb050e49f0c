.figure { white-space: nowrap; }
