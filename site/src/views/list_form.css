.rows { min-width: 0; --code-min-height: 7rem; --code-max-height: 13rem }

.format { min-width: 0 }
.format pre { margin-block: .5rem; overflow-x: auto; white-space: pre }
.format p + p { margin-top: .5rem }
