p { margin: 0 }
textarea { min-height: 5rem }
