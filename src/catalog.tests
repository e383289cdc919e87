import test_tabs { css }
import server/scenarios { anonymous }
import ./cast { actor, club, joined, signed_in }
import ./main { play }
import ./standard_species { Standard }

with scenarios

test "a member finds species by either name, under their grades" with test_tabs {
  play(() => {
    tab = joined("ann").open_tab("/species")
    expect tab.count(css(".tile")) == 22
    tab.type("Search species", "DANIO")
    expect tab.texts(css(".tile strong")) == ["Zebra danio", "Celestial pearl danio"]
    expect tab.texts(css("section hgroup p")) == [
      "10 points for the breeder, and 5 for the supplier",
      "30 points for the breeder, and 15 for the supplier",
    ]
    tab.type("Search species", "poecilia")
    expect tab.texts(css(".tile strong")) == ["Endler's livebearer", "Guppy"]
    tab.type("Search species", "shark")
    expect tab.has_text(css(".empty"), "No species matches")
  })
}

test "spaces, punctuation and capitals don't hide a species" with test_tabs {
  play(() => {
    ann = actor("ann")
    address: Text = each("/species", "/nursery/new", "/nursery/{ann.log("platy")}/correct")
    (field, results) = if address == "/species" {
      (css("[type=search]"), ".tile strong")
    } else {
      (css("[role=combobox]"), "[role=option]")
    }

    tab = ann.client.open_tab(address)
    searches: List<(Text, List<Text>)> = [
      ("Poecilia reticulata ", ["Guppy"]),
      ("POECILIA  RETICULATA", ["Guppy"]),
      ("Endlers", ["Endler's livebearer"]),
      ("Endler’s", ["Endler's livebearer"]),
      ("boesemans rainbow fish", ["Boeseman's rainbowfish"]),
      ("poecilia ", ["Endler's livebearer", "Guppy"]),
      ("Guppy (Poecilia reticulata) ", ["Guppy"]),
      ("zzz", []),
    ]

    for (typed, found) in searches {
      tab.type(field, typed)
      expect tab.texts(css(results)) == found
    }

    tab.type(field, " ")
    expect tab.count(css(results)) == 22
  })
}

test "the record book finds a species in the same way, and still finds a member" with test_tabs {
  play(() => {
    (ann, cy) = (actor("ann"), actor("cy"))
    _ = (ann.log("endler", days_old: 1), cy.log("guppy", days_old: 2), ann.log("guppy"))
    tab = ann.client.open_tab("/broods")
    (endler, cys, anns) = ("Endler's livebearer ann", "Guppy cy", "Guppy ann")
    searches: List<(Text, List<Text>)> = [
      ("cy", [cys]),
      ("ann guppy", [anns]),
      ("Endlers", [endler]),
      ("Endler’s", [endler]),
      ("Poecilia reticulata ", [cys, anns]),
      ("zzz", []),
      (" ", [endler, cys, anns]),
    ]

    for (typed, found) in searches {
      tab.type("Search", typed)
      test_tabs.wait(1s)
      cells = tab.texts(css("tr:has(.row-link) > :nth-child(-n + 2)"))
      expect cells.join(" ") == found.join(" ")
    }
  })
}

test "the record book keeps its order through a search by Latin name, species or member"
    with test_tabs {
  play(() => {
    (ann, bo, cy, di) = club()
    _ = (ann.log("endler", days_old: 1), cy.log("guppy", days_old: 2))
    _ = (bo.log("discus", days_old: 3), di.log("zebra_danio", days_old: 4))
    tab = ann.client.open_tab("/broods")
    for (typed, breeders) in [
      ("poecilia", "ann cy"),
      ("WINGEI ", "ann"),
      ("zebra-danio", "di"),
      ("cy", "cy"),
      ("", "ann cy bo di"),
    ] {
      tab.type("Search", typed)
      test_tabs.wait(1s)
      expect tab.texts(css("tr:has(.row-link) > :nth-child(2)")).join(" ") == breeders
    }
  })
}

test "a visitor can't see the list" {
  play(() => {
    expect anonymous().send(Server.catalog.list()) fails e and e.kind is :signed_out
  })
}

test "the keeper adds a species and its look, but not one that's listed" with test_tabs {
  play(() => {
    tab = signed_in("keeper").open_tab("/species")
    tab.click("Add a species")
    tab.type("Common name", "Cherry barb")
    tab.type("Latin name", " poecilia  RETICULATA")
    tab.type("Grade", "Moderate, 20 points")
    tab.type("Body", "Red")
    tab.click("Add to the list")
    expect tab.is_visible("That species is already on the list, as Guppy.")

    tab.type("Latin name", "Puntius titteya")
    tab.click("Add to the list")
    tab.type("Search species", "barb")
    expect tab.texts(css("section h2")) == ["Moderate"]
    expect tab.attribute(css(".tile .body"), "fill") == "#f0483e"
  })
}

test "a species can't be added again under its older Latin name" {
  play(() => {
    twin = Species { ..Standard.panda_cory.species(), latin_name: "Corydoras panda" }
    expect signed_in("keeper").send(Server.catalog.add(twin)) fails e
      and e.message == "Another species is called Panda cory. It's listed as Hoplisoma panda."
  })
}

// With so few names, most changes would repeat one. An id of none adds a species.
type Fish = guppy | platy | barb | molly
data Listing { id: Fish?, name: Fish, latin_name: Fish }

table Fish.latin(self) -> species.SpeciesName {
  :guppy => "poecilia reticulata"
  :platy => "xiphophorus maculatus"
  :barb  => "puntius titteya"
  :molly => "poecilia sphenops"
}

test "the list takes a change just if no other species has either name" (changes: [Listing; 12]) {
  set_time_limit(5m)
  play(() => {
    keeper = signed_in("keeper")
    for change in changes {
      (name, latin_name) = (change.name.name, change.latin_name.latin())
      wanted = Species { ..Standard.guppy.species(), name, latin_name }
      before = keeper.send(Server.catalog.list())
      reply = match before.first_where(it => it.id == change.id?.name) {
        some(edited) =>
          keeper.post_call(Server.catalog.update(edited.id, Edit.of(edited.species, wanted)))
        none => keeper.post_call(Server.catalog.add(wanted))
      }

      is_taken = before.filter(it => it.id != change.id?.name).any(it => {
        it.species.name.lower_ascii() == name or it.species.latin_name.lower_ascii() == latin_name
      })

      expect reply.status() == if is_taken { 400 } else { 200 }
    }
  })
}

test "a member can't add or edit a species" with test_tabs {
  play(() => {
    ann = joined("ann")
    expect not ann.open_tab("/species").is_visible("Add a species")
    barb = Species { ..Standard.platy.species(), latin_name: "Puntius titteya" }
    expect ann.send(Server.catalog.add(barb)) fails e and e.kind is :forbidden
    expect not ann.open_tab("/species/platy").is_visible("Edit")
    expect ann.send(Server.catalog.update("platy", Edit.of(Standard.platy.species(), barb))) fails e
      and e.kind is :forbidden
  })
}

test "regrading a species changes what later broods earn, and not earlier ones" with test_tabs {
  play(() => {
    (ann, bo) = (actor("ann"), actor("bo"))
    (earlier, later) = (ann.raise("guppy"), bo.raise("guppy"))
    bo.vouch(earlier)
    tab = signed_in("keeper").open_tab("/species/guppy")
    tab.click("Edit")
    tab.type("Grade", "Tricky, 30 points")
    tab.click("Save")
    expect tab.is_visible("Tricky · 30 points, and 15 for the supplier")
    ann.vouch(later)
    tab.click("Standings")
    expect tab.texts(css(".name, .total")) == ["bo", "30", "ann", "10"]
  })
}
