h2, p { margin: 0 }
