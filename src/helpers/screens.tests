// Reading the page.
import test_tabs { BrowserTab, css }

// Reads the pieces that are drawn inside `selector`, as "x,y width×height".
pub fn drawn_pieces(tab: BrowserTab, selector: Str) -> List<Text> {
  List.filled_by(tab.count(css("{selector} .piece")), i => {
    shape = css("{selector} .piece:nth-of-type({i + 2})")  // The first <rect> is the wood.
    [x, y, width, height] =
      ["x", "y", "width", "height"].map(name => tab.attribute(shape, name) else "?") else never
    "{x},{y} {width}×{height}"
  })
}

// Opens every screen that links lead to from the board, and gives their addresses, sorted.
pub fn follow_links(tab: BrowserTab) -> List<Text> {
  var found: List<Text> = ["/"], opened = 0
  while opened < found.size {
    tab.visit(found[opened])
    opened += 1
    expect tab.count(css(".refusal")) == 0
    tab.click("Account")
    for links in ["main a", ".shell > header a"] {
      for label in tab.texts(css(links)) {
        address = tab.attribute(css(links, text: label), "href") else panic("it leads nowhere")
        if address.starts_with("/") and not found.has(address) { found.push(address) }
      }
    }
  }

  found.sorted()
}
