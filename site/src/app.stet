view Page() {
  <main class="flow narrow"><h1>"What Goes in the Envelope"</h1></main>
}
