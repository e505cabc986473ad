// What a plan has in it. These call the server directly.
import server/scenarios { TestClient }
import ./account { joined, signed_in }
import ./main { play }
import ./matches
import ./pieces
import ./helpers/actions { collecting, marking_cut, new_list, reserve_as_offered }
import ./helpers/answers { free_numbers, outline }
import ./helpers/birch_jobs { birch_line, post_birch, sides_and_back_job }
import ./helpers/mdf_jobs { hold_others, save_shelves, set_shelf_count, six_shelf_job }

with scenarios

fn ranking(customer: TestClient, list_id: Str) -> List<Int> {
  customer.send(Server.matches.ranked(list_id, 1)).items.map(item => item.number)
}

test "a plan ranks the offcuts again for the pieces that remain, and reserves nothing" {
  play(() => {
    (_, ann, id) = six_shelf_job()
    expect outline(ann, id) == ["100%, 6 of 6 pieces", "#3 holds 3", "#1 holds 2", "#2 holds 1"]
    expect free_numbers(ann) == [4, 3, 2, 1]

    set_shelf_count(ann, id, 4)
    expect ranking(ann, id) == [3, 1, 2, 4]
    expect outline(ann, id) == ["100%, 4 of 4 pieces", "#3 holds 3", "#2 holds 1"]
  })
}

test "an offcut that's left out is a missing piece's reason only while it's free" {
  play(() => {
    ((_, ann, id), bo) = (six_shelf_job(), joined("bo"))
    expect outline(ann, id, left_out: [3]) == [
      "66%, 4 of 6 pieces",
      "2 Shelf: Fits an offcut that you left out",
      "#1 holds 2",
      "#2 holds 1",
      "#4 holds 1",
    ]
    expect ranking(ann, id) == [3, 1, 2, 4]
    expect outline(ann, id, left_out: [2, 2, 99, -1])
      == ["100%, 6 of 6 pieces", "#3 holds 3", "#1 holds 2", "#4 holds 1"]

    reserve_as_offered(bo, save_shelves(bo, 6), 3)
    expect outline(ann, id, left_out: [3])[1] == "2 Shelf: No other offcut fits"
  })
}

test "a plan mixes materials, minds the grain, and rounds its total down once" {
  play(() => {
    (ann, id) = sides_and_back_job()
    expect outline(ann, id)
      == ["66%, 2 of 3 pieces", "1 Side: No other offcut fits", "#1 holds 1", "#3 holds 1"]
    expect outline(ann, id, left_out: [1, 2, 3]) == [
      "0%, 0 of 3 pieces",
      "2 Side: Fits an offcut that you left out",
      "1 Back: Fits an offcut that you left out",
    ]
    expect outline(ann, id, left_out: [2])[1] == "1 Side: No other offcut fits"
  })
}

test "a plan stops at the limit, which counts a cut offcut and not a collected one" {
  play(() => {
    (staff, ann, id) = six_shelf_job()
    hold_others(staff, ann, 8)
    staff.send(marking_cut(staff, 5))
    expect outline(ann, id) == [
      "83%, 5 of 6 pieces",
      "1 Shelf: Over your limit of 10 offcuts",
      "#3 holds 3",
      "#1 holds 2",
    ]
    expect outline(ann, id, left_out: [2])[1] == "1 Shelf: Over your limit of 10 offcuts"
    expect outline(ann, id, left_out: [2, 4])[1] == "1 Shelf: Fits an offcut that you left out"

    staff.send(collecting(staff, 5))
    expect outline(ann, id)[0] == "100%, 6 of 6 pieces"
  })
}

test "a tiny share isn't shown as nothing, and a list that needs nothing has an empty plan" {
  play(() => {
    (staff, ann) = (signed_in("admin"), joined("ann"))
    _ = post_birch(staff, 10, 10)
    id = new_list(ann, "Table", [])
    expect outline(ann, id) == ["0%, 0 of 0 pieces"]

    ann.send(Server.pieces.add(id, birch_line("Top", 2000, 900, 1)))
    ann.send(Server.pieces.add(id, birch_line("Peg", 10, 10, 1)))
    expect outline(ann, id) == ["<1%, 1 of 2 pieces", "1 Top: No other offcut fits", "#1 holds 1"]
  })
}
