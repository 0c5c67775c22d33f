import ../rules/fixtures { id_of, small_family }

test "friends are drawn with their partners, and nobody is left undrawn" {
  expect clusters_of(small_family()) == [
    Cluster { title: "Choir", units: [[id_of("Flo"), id_of("Gus")]] },
    Cluster { title: "Everyone else", units: [[id_of("Hal")]] },
  ]
}
