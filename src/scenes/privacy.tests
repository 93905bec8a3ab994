// That others can't tell what a buyer does. Each scene is played in two worlds, which have to look
// the same from outside.
import tasks
import server/scenarios { anonymous }
import server/two_worlds
import ./helpers {
  hire_buyer, hire_scout, Lot, mark, post, save_search, search_body, set_standing, with_server,
}
import ./offers { best_offer, quiet_search }

with scenarios

test "nobody else can tell what Ann searches for, sees, marks or accepts" {
  two_worlds.run(with_server, worlds => {
    (sam, ann, bo) = (hire_scout("sam"), hire_buyer("ann"), hire_buyer("bo"))
    _ = quiet_search(sam, bo)
    set_standing(sam, post(sam, Lot { parcel: "gone" }), "sold")
    _ = worlds.secretly(owner: ann, outsiders: [bo, sam, anonymous()], () => {
      search = save_search(ann)
      mark(ann, ann.post("{search}/near-misses", "").text_at("items.0.id"), "useful")
      ann.post(best_offer(ann, search), "")
    })
  })
}

// Ids that are made in the same millisecond count upward, so a gap between two would show how many
// searches the first post matched. A scout could then find a buyer's limits by trial.
test "a scout can't tell whether a post matched a search" {
  two_worlds.run(with_server, worlds => {
    (sam, ann) = (hire_scout("sam"), hire_buyer("ann"))
    saved = worlds.secretly_either(
      owner: ann,
      outsiders: [sam],
      () => ann.post("/searches", search_body(`[{"requires":{"max_price":600000}}]`)),
      () => ann.post("/searches", search_body(`[{"requires":{"max_price":400000}}]`)),
    )

    probes = tasks.map_index(2, _ => post(sam, Lot { parcel: "probe", price: 500_000 }))
    set_standing(sam, probes.sorted()[1], "sold")
    expect sam.post("/searches/{saved.text_at("id")}/suggestions/1/accept", "").status() == 403
  })
}

test "a scout can't tell whether a post that's back on the market reached anyone" {
  two_worlds.run(with_server, worlds => {
    (sam, ann) = (hire_scout("sam"), hire_buyer("ann"))
    id = post(sam, Lot { parcel: "probe", price: 500_000 })
    set_standing(sam, id, "sold")
    saved = worlds.secretly_either(
      owner: ann,
      outsiders: [sam],
      () => ann.post("/searches", search_body(`[{"requires":{"max_price":600000}}]`)),
      () => ann.post("/searches", search_body(`[{"requires":{"max_price":400000}}]`)),
    )

    _ = tasks.map_index(2, i => {
      if i == 0 { set_standing(sam, id, "current").body } else { post(sam, Lot { parcel: "next" }) }
    })

    expect sam.post("/searches/{saved.text_at("id")}/suggestions/1/accept", "").status() == 403
  })
}
