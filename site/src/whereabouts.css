.moments { padding: 0 }
