// The layout's proofs keep the grain that a piece was saved with. These check that it's the one
// that the customer chose.
import test_tabs { css }
import server/scenarios
import ./account { joined }
import ./lists { save_bookcase }
import ./main { play }

with scenarios, test_tabs

// Typing "oa" in the select does this, since "o" alone picks OSB.
test "a piece keeps its grain when its material goes by way of OSB to oak" {
  play(() => {
    ann = joined("ann")
    tab = ann.open_tab("/lists/{save_bookcase(ann)}")
    tab.click("Change Shelf")
    for material in ["Pine board", "OSB", "Oak veneer"] {
      tab.type(css("dialog .double select"), material)
    }

    tab.click("Save")
    expect tab.texts(css("td .two-lines > *"))[4..]
      == ["Shelf", "18 mm Oak veneer", "450 × 250", "Grain along 450"]
  })
}
