import ./views/aquarium { Aquarium }

view Page() {
  <main class="dark">
    <h1>"The Jellyfish Grows Young"</h1>
    <Aquarium/>
  </main>
}
