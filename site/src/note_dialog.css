p { margin: 0 }
textarea { min-height: 5rem }
.suggestions { display: grid; gap: .4rem }
.suggestions button { justify-content: start; height: auto; padding-block: .45rem; font-weight: 400; text-align: start; white-space: normal }
