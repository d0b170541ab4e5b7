import ./commands
import ./panels
import ./play
import ./stage { Stage }

view Page() {
  <main class="game light shift-{play.level.shift.name}" on.keydown={commands.press(event)}>
    <panels.Heading/>
    <commands.Toolbar/>
    <panels.Tally/>
    <Stage/>
    <footer class="paper airmail">
      <panels.Status/>
      <panels.RopeBar/>
    </footer>
  </main>
}
