// The example in README.md, step by step. If either changes, change the other too.
import test_tabs { becomes_true, css, open_tab, role }
import server/scenarios
import ./account { join_by_form, sign_in_by_form }
import ./main { play }
import ./helpers/screens { drawn_pieces }

test "an offcut goes from the stock to a customer, as README.md says" with scenarios, test_tabs {
  play(() => {
    yard = open_tab("/")
    sign_in_by_form(yard, "admin", "a-password")
    yard.click("Stock")
    yard.type(role(:field, "Material"), "MDF")
    yard.type("Thickness", "18")
    yard.type(role(:field, "Length"), "603")
    yard.type(role(:field, "Width"), "400")
    yard.type("Note for customers", "$24")
    yard.click("Post offcut")
    expect yard.is_visible("Posted. Write #1 on the sheet.")

    ann = open_tab("/", browser: "private window")
    join_by_form(ann, "Ann")
    ann.click("My lists")
    ann.type("Project name", "Shelves")
    ann.click("Start a list")
    ann.type("Piece name", "Shelf")
    ann.type("How many", "2")
    ann.type("Material", "MDF")
    ann.type("Thickness", "18")
    ann.type(role(:field, "Length"), "400")
    ann.type(role(:field, "Width"), "300")
    ann.click("Add piece")
    expect ann.is_visible("Best fit") and ann.is_visible("100% of what you need")

    ann.click("Offcut #1, 603 × 400 mm")
    expect drawn_pieces(ann, ".diagram") == ["0,0 300×400", "303,0 300×400"]
    expect ann.texts(css(".steps h3, .steps .two-lines > *"))
      == ["Strip 1: 400 mm wide", "2 × Shelf", "Cut to 300 mm"]
    ann.click("Reserve this offcut")
    expect ann.is_visible("It's held for you. Ask for #1 at the cutting counter.")

    yard.click("Counter")
    yard.click("#1 for Ann")
    expect yard.is_visible("Print")
    yard.click("Mark as cut")
    yard.click("Yes, mark it as cut")
    yard.click("Mark as collected")
    yard.click("Yes, it's collected")
    expect yard.is_visible("Offcut #1 is collected.")
    expect becomes_true(5s, () => ann.is_visible("This offcut has been collected."))
  })
}
