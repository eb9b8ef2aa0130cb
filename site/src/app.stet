import ./board { Board }

view Page() {
  <main class="dark">
    <div class="telling"><h1>"Whose Turn on the Egg"</h1></div>
    <div class="stage"><Board/></div>
  </main>
}
