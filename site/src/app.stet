// A game of keeping your eyes on several diamonds as they swirl among ice cubes.
import ./views/stage { Stage }

view Page() {
  <main class="game dark">
    <header class="masthead">
      <h1>"Diamonds " <span>"in the Ice Bucket"</span></h1>
    </header>
    <Stage/>
  </main>
}
