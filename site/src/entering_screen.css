.paste { max-width: none; --code-min-height: 9rem; --code-max-height: 18rem }
.paste p { margin: 0 }
