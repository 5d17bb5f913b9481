b { font-weight: 600 }
