import ./board { Board }
import ./levels { levels }
import ./perspective { Lens }
import ./scene { Scene }

var number = 0
live level = levels[@number]
live round = @level.start()

var lens = Lens.wide

task follow_window {
  loop {
    (width, height) = Window.size()
    @lens = if width < height { :tall } else { :wide }
    await Window.wait_for(["resize"])
  }
}

view Page() {
  <main class="game light shift-{@level.shift.name}">
    <header>
      <h1>"Winch the Islands"</h1>
      <button on.click={@number = (@number + 1) % levels.size}>"Next round"</button>
    </header>
    <div class="stage"><Board round={@round} scene={Scene.of(@round, @round.sky, @lens)}/></div>
  </main>
}
