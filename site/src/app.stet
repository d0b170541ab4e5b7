import ./levels { levels }
import ./panels
import ./play
import ./stage { Stage }

view Page() {
  <main class="game light shift-{play.level.shift.name}">
    <header><panels.Heading/><panels.Tally/></header>
    <Stage/>
    <footer class="paper airmail">
      <panels.Status/>
      <panels.RopeBar/>
      <button on.click={play.open_level((play.level_index + 1) % levels.size)}>"Next round"</button>
    </footer>
  </main>
}
