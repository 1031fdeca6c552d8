
2652373188 64613 131 2 2315
