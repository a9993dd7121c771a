.preview { min-width: 0; --gap: .75rem }
.stats { display: grid; grid-template-columns: repeat(3, auto); gap: .75rem }
.stats dd { font-size: 1.3rem }
.names { max-height: 6rem; overflow-y: auto; overflow-wrap: anywhere }
.problem { display: block; margin-top: .25rem }
