// Someone who reads a screen all the time, and so knows whether it has changed in front of them.
import test_tabs { BrowserTab, css, wait }

// The ways to go from a screen as it was to the same screen after other people's changes.
pub type Route =
  | stays
  | offline
  | hidden
  | back
  | slow_back
  | much_later_back
  | offline_back
  | link
  | reload

// `parts` are the selectors of what they read, and `query` is the one that brings it. The parts in
// `changed` have shown one thing and then another since the screen came up.
pub type Witness {
  tab: BrowserTab,
  address: Text,
  query: Text,
  parts: List<Text>,
  last_read: Map<Text, List<Text>> = Map(),
  pub changed: Set<Text> = Set(),
}

pub fn Witness.new(tab: BrowserTab, query: Text, parts: [Text]) -> Witness {
  var witness = Witness { tab, address: tab.address(), query, parts }
  witness.read()
  witness
}

pub fn Witness.watch(edit self, seconds: Int) {
  for _ in 0..seconds * 4 {
    @read()
    wait(250ms)
  }
}

fn Witness.read(edit self) {
  for part in @parts {
    shown = @tab.texts(css(part))
    if shown.is_empty() { continue }
    if @last_read.get(part) is some(earlier) and earlier != shown { @changed.add(part) }
    @last_read[part] = shown
  }
}

pub fn Witness.leave(edit self, route: Route) {
  match route {
    :stays => {}
    :offline => @tab.set_network(:offline)
    :hidden => @tab.hide()
    :back | :slow_back | :much_later_back | :offline_back | :link | :reload => {
      @tab.click(css("a.back"))
      (@last_read, @changed) = (Map(), Set())
    }
  }
}

pub fn Witness.come_back(edit self, route: Route) {
  match route {
    :stays => {}
    :offline => @tab.set_network(:ok)
    :hidden => @tab.show()
    :back | :slow_back => {
      // Back draws the old results first, and a step would wait until they'd been replaced.
      @tab.set_network(:late_reply(if route is :back { 100ms } else { 2s }), only: @query)
      @tab.back()
    }
    :much_later_back => {
      wait(6m)
      @tab.back()
    }
    :offline_back => {
      @tab.set_network(:offline)
      @tab.back()
      @watch(5)
      @tab.set_network(:ok)
    }
    :link => @tab.click(css("a[href='{@address}']"))
    :reload => @tab.visit(@address)
  }

  @watch(5)
}
