.row-link { font-weight: 600; text-align: start }
