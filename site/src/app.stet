import ./views/stairs { Stairs }

view Page() {
  <div class="page dark">
    <main class="desk">
      <div class="cellar-side"><Stairs/></div>
    </main>
  </div>
}
