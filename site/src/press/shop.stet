// The one printer that every picture on the page comes from.
import browser
import ./picture { Printer }

pub var printer = Printer()

// When a browser's graphics restart, it gives each canvas back blank, one at a time. Every picture
// is printed again whenever this changes, since it may have been printed from one that was still
// lost.
pub var restorations = 0

task count_restorations {
  // The event doesn't bubble, and the printer's own canvases aren't on the page.
  document.on_contextrestored(_ => @restorations += 1, capture: true)
  @printer.on_restored(() => @restorations += 1)
}
