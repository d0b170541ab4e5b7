// A tab that the browser has put to sleep doesn't hear what the others save, so it has to read that
// again whenever it's hidden or shown.
pub helper watch(on.wake) {
  task catch_up {
    loop {
      await Window.wait_for(["visibilitychange"])
      on.wake()
    }
  }
}
