// The page's frame.
import ./views/adviser { Adviser }

view Page() {
  <div class="shell">
    <header>
      <a class="brand" href="?"><Knot/>"What Goes in the Envelope"</a>
    </header>
    <main><Adviser/></main>
  </div>
}

view Knot() {
  <svg class="knot" viewBox="0 0 32 32" aria-hidden="true">
    <rect width="32" height="32" rx="7"/>
    <path d="M3 17H16C10 5 3 12 16 17C29 12 22 5 16 17H29M16 17L11 26M16 17L21 26"/>
  </svg>
}
