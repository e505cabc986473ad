// The layout's proofs keep the grain that a piece was saved with. These check that it's the one
// that the customer chose.
import test_tabs { css, role }
import server/scenarios
import ../share/material { Material }
import ../share/sheet { Direction }
import ./account { joined }
import ./lists { save_bookcase }
import ./main { play }

with scenarios, test_tabs

// Typing "oa" in the select does this, since "o" alone picks OSB.
test "a piece keeps its grain when its material goes by way of OSB to oak" {
  play(() => {
    ann = joined("ann")
    tab = ann.open_tab("/lists/{save_bookcase(ann)}")
    tab.click("Change Shelf")
    for material in ["Pine board", "OSB", "Oak veneer"] {
      tab.type(css("dialog .double select"), material)
    }

    tab.click("Save")
    expect tab.texts(css("td .two-lines > *"))[4..]
      == ["Shelf", "18 mm Oak veneer", "450 × 250", "Grain along 450"]
  })
}

type Choice = material(Material) | grain(Direction?)

const options: List<Choice> = [
  :material(:oak_veneer), :material(:mdf), :grain(:along_width), :grain(none),
]

test "after any three choices, a piece has the last grain chosen, if its material has grain" {
  set_time_limit(5m)
  (choices, is_new) = ([each(options), each(options), each(options)], each(true, false))
  play(() => {
    ann = joined("ann")
    id = save_bookcase(ann)
    tab = ann.open_tab("/lists/{id}")
    var material = Material.birch_plywood, chosen: Direction? = none
    if is_new {
      tab.type("Piece name", "Top")
      for side in ["Length", "Width"] { tab.type(role(:field, side), "300") }
    } else {
      tab.click("Change Shelf")
      chosen = :along_length
    }

    form = if is_new { "form.card" } else { "dialog" }
    grain_field = css("{form} .fields > :last-child select")
    for choice in choices {
      match choice {
        :material(other) => {
          tab.type(css("{form} .double select"), other.label)
          material = other
        }
        :grain(direction) => if material.has_grain {
          tab.type(grain_field, direction?.label else "Either way")
          chosen = direction
        }
      }

      expect tab.is_enabled(grain_field) == material.has_grain
      expect tab.value(grain_field) == (if material.has_grain { chosen?.name else "" } else { "" })
    }

    tab.click(if is_new { "Add piece" } else { "Save" })
    saved = copy ann.send(Server.lists.one(id)).lines[if is_new { 2 } else { 1 }].line.piece
    expect saved.stock.material == material
    expect saved.grain == (if material.has_grain { chosen } else { none })
    expect tab.count(css("dialog")) == 0
  })
}
