// The layout's proofs keep the grain that a piece was saved with. These check that it's the one
// that the customer chose.
import test_tabs { BrowserTab, css, role, wait }
import server/scenarios
import ../share/material { Material, Stock }
import ../share/sheet { Direction, Sheet }
import ./account { joined, sign_in_by_form, signed_in }
import ./lists
import ./main { play }
import ./stock { OffcutDetails }
import ./helpers/actions { new_list }
import ./helpers/birch_jobs { save_bookcase }
import ./helpers/mdf_jobs { save_shelves, shelf_job }

with scenarios, test_tabs

// Typing "oa" in the select does this, since "o" alone picks OSB.
test "a piece keeps its grain when its material goes by way of OSB to oak" {
  play(() => {
    ann = joined("ann")
    tab = ann.open_tab("/lists/{save_bookcase(ann)}")
    tab.click("Change Shelf")
    for material in ["Pine board", "OSB", "Oak veneer"] {
      tab.type(css("dialog .double select"), material)
    }

    tab.click("Save")
    expect tab.texts(css("td .two-lines > *"))[4..]
      == ["Shelf", "18 mm Oak veneer", "450 × 250", "Grain along 450"]
  })
}

const material_field = css("form.card .double select")
const new_grain_field = css("form.card .fields > :last-child select")

fn describe_door(tab: BrowserTab) {
  tab.type("Piece name", "Door")
  tab.type(role(:field, "Length"), "700")
  tab.type(role(:field, "Width"), "300")
}

fn leave_and_return(tab: BrowserTab, is_reloading: Bool) {
  if is_reloading {
    tab.reload()
  } else {
    tab.click("Board")
    tab.back()
  }

  wait(1s)
}

test "a new piece's form comes back with its grain, though it's been by way of MDF" {
  play(() => {
    (staff, ann) = (signed_in("admin"), joined("ann"))
    oak = Stock { material: :oak_veneer, thickness: 18 }
    for grain in [Direction.along_length, Direction.along_width] {
      sheet = Sheet { stock: oak, length: 800, width: 400, grain }
      _ = staff.send(Server.stock.post(OffcutDetails { sheet }))
    }

    tab = ann.open_tab("/lists/{save_bookcase(ann)}")
    describe_door(tab)
    tab.type(new_grain_field, "Along the width")
    tab.type(material_field, "MDF")
    oak_comes = each("before leaving", "after returning", "never")
    if oak_comes == "before leaving" { tab.type(material_field, "Oak veneer") }
    leave_and_return(tab, each(true, false))
    if oak_comes == "after returning" { tab.type(material_field, "Oak veneer") }

    is_oak = oak_comes != "never"
    expect tab.value(new_grain_field) == (if is_oak { "along_width" } else { "" })
    tab.click("Add piece")
    expect tab.texts(css("td .two-lines > *"))[10..]
      == ["700 × 300", if is_oak { "Grain along 300" } else { "May be turned" }]
    expect tab.texts(css(".matches .tag")).join(" ") == (if is_oak { "#2" } else { "" })
  })
}

test "once a form has come back, its grain and material can be put back to what they first were" {
  play(() => {
    ann = joined("ann")
    tab = ann.open_tab("/lists/{save_bookcase(ann)}")
    describe_door(tab)
    tab.type(new_grain_field, "Along the width")
    tab.type(material_field, "Oak veneer")
    leave_and_return(tab, each(true, false))
    tab.type(new_grain_field, "Either way")
    tab.type(material_field, "Birch plywood")
    tab.click("Add piece")
    expect tab.texts(css("td .two-lines > *"))[8..]
      == ["Door", "18 mm Birch plywood", "700 × 300", "May be turned"]
  })
}

test "a half-typed piece says that it's unsaved after a reload, and can be discarded for good" {
  play(() => {
    (_, ann, id) = shelf_job(note: "$24")
    (tab, unsaved) =
      (ann.open_tab("/lists/{id}"), "You typed this earlier, and it hasn't been saved.")
    describe_door(tab)
    tab.reload()
    expect tab.value("Piece name") == "Door" and tab.screen().contains(unsaved)

    tab.click("Discard")
    expect ["Piece name", "Length", "Width"].all(label => tab.value(role(:field, label)) == "")
    expect tab.value(material_field) == "mdf" and tab.value("Thickness") == "18"
    tab.reload()
    expect tab.value("Piece name") == "" and not tab.screen().contains(unsaved)
    expect tab.texts(css(".piece-size")) == ["400 × 300"]
  })
}

test "a half-typed piece is kept for its own list alone, and only until its customer signs out" {
  play(() => {
    ann = joined("ann")
    (id, other_id) = (save_bookcase(ann), save_shelves(ann, 2))
    tab = ann.open_tab("/lists/{id}")
    describe_door(tab)
    tab.visit("/lists/{other_id}")
    expect tab.value("Piece name") == ""
    tab.visit("/lists/{id}")
    expect tab.value("Piece name") == "Door"

    tab.click("Account")
    tab.click("Sign out")
    sign_in_by_form(tab, "ann", "a-password")
    tab.visit("/lists/{id}")
    expect tab.value("Piece name") == ""
  })
}

type Choice = material(Material) | grain(Direction?)

const options: List<Choice> = [
  :material(:oak_veneer), :material(:mdf), :grain(:along_width), :grain(none),
]

test "after any three choices, a piece has the last grain chosen, if its material has grain" {
  set_time_limit(5m)
  (choices, is_new) = ([each(options), each(options), each(options)], each(true, false))
  play(() => {
    ann = joined("ann")
    id = save_bookcase(ann)
    tab = ann.open_tab("/lists/{id}")
    var material = Material.birch_plywood, chosen: Direction? = none
    if is_new {
      tab.type("Piece name", "Top")
      for side in ["Length", "Width"] { tab.type(role(:field, side), "300") }
    } else {
      tab.click("Change Shelf")
      chosen = :along_length
    }

    form = if is_new { "form.card" } else { "dialog" }
    grain_field = css("{form} .fields > :last-child select")
    for choice in choices {
      match choice {
        :material(other) => {
          tab.type(css("{form} .double select"), other.label)
          material = other
        }
        :grain(direction) => if material.has_grain {
          tab.type(grain_field, direction?.label else "Either way")
          chosen = direction
        }
      }

      expect tab.is_enabled(grain_field) == material.has_grain
      expect tab.value(grain_field) == (if material.has_grain { chosen?.name else "" } else { "" })
    }

    tab.click(if is_new { "Add piece" } else { "Save" })
    saved = copy ann.send(Server.lists.one(id)).lines[if is_new { 2 } else { 1 }].line.piece
    expect saved.stock.material == material
    expect saved.grain == (if material.has_grain { chosen } else { none })
    expect tab.count(css("dialog")) == 0
  })
}

type Start = after_birch | after_mdf | on_empty_list
type Step = choose(Direction?) | pick(Wood) | reload | back | add_piece

table Wood | material: Material {
  birch    | :birch_plywood
  oak      | :oak_veneer
  mdf      | :mdf
  osb      | :osb
}

test "however often its form is left and comes back, a new piece has the last grain chosen" (
  start: Start,
  steps: [Step; 10],
) {
  set_time_limit(5m)
  play(() => {
    ann = joined("ann")
    id = match start {
      :after_birch => save_bookcase(ann)
      :after_mdf => save_shelves(ann, 2)
      :on_empty_list => new_list(ann, "Job", [])
    }

    tab = ann.open_tab("/lists")
    tab.click(css("a[href='/lists/{id}']"))
    describe_door(tab)
    if start is :on_empty_list {
      tab.type(material_field, "Birch plywood")
      tab.type("Thickness", "18")
    }

    var material = if start is :after_mdf { Material.mdf } else { Material.birch_plywood }
    var chosen: Direction? = none
    var all_steps: List<Step> = steps
    all_steps.extend([:pick(:oak), :add_piece])
    for step in all_steps {
      match step {
        :choose(direction) => if material.has_grain {
          tab.type(new_grain_field, direction?.label else "Either way")
          chosen = direction
        }
        :pick(wood) => {
          tab.type(material_field, wood.material.label)
          material = wood.material
        }
        :reload | :back => leave_and_return(tab, step is :reload)
        :add_piece => {
          tab.click("Add piece")
          saved = ann.send(Server.lists.one(id)).lines.last()?.line.piece else panic("not added")
          expect saved.name == "Door" and saved.stock.material == material
          expect saved.grain == (if material.has_grain { chosen } else { none })
          describe_door(tab)
          chosen = none
        }
      }

      expect tab.value("Piece name") == "Door" and tab.value(material_field) == material.name
      expect tab.value(new_grain_field)
        == (if material.has_grain { chosen?.name else "" } else { "" })
    }
  })
}
