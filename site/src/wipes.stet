// When a browser's graphics restart, it wipes every canvas and its pen. Each canvas has this count
// as its key, so that it's then made and drawn afresh.
import browser

pub var count = 0

task count_wipes {
  // The event doesn't bubble, so it's heard on its way down.
  document.on_contextrestored(_ => @count += 1, capture: true)

  // A listener lasts as long as its task.
  await until false
}
