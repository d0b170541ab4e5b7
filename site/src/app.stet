import ./board { Board }
import ./levels { levels }
import ./panels
import ./perspective { Lens }
import ./play
import ./scene { Scene }

var lens = Lens.wide

task follow_window {
  loop {
    (width, height) = Window.size()
    @lens = if width < height { :tall } else { :wide }
    await Window.wait_for(["resize"])
  }
}

view Page() {
  <main class="game light shift-{play.level.shift.name}">
    <header><panels.Heading/><panels.Tally/></header>
    <div class="stage">
      <Board round={play.round} scene={Scene.of(play.round, play.level.start().sky, @lens)}/>
    </div>
    <footer class="paper airmail">
      <panels.Status/>
      <panels.RopeBar/>
      <button on.click={play.open_level((play.level_index + 1) % levels.size)}>"Next round"</button>
    </footer>
  </main>
}
