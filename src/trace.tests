import ./models { model_zone }
import ./samples { id_set, label, network_from, network_of, Piece }

// Traces from the junctions A and B, and lists what's inside, and then the valves to close.
fn traced(assets: [Str]) -> Text {
  zone = zone_around(network_of(assets), ["A", "B"])
  "{zone.inside.join(" ")} | {zone.boundary.join(" ")}"
}

test "the trace follows every branch to its first working valve" {
  branching = ["M1 main A B", "M2 main B C", "V1 valve A X", "V2 valve C Y", "M3 main Y Z"]
  expect traced(branching) == "M1 M2 | V1 V2"
}

test "the trace goes past any number of stuck valves" {
  stuck_twice = ["M1 main A B", "V1 stuck B C", "V2 stuck D C", "M2 main D E", "V3 valve E F"]
  expect traced(stuck_twice) == "M1 V1 V2 M2 | V3"
}

test "a valve that has a way around it isn't one to close" {
  bypassed = ["M1 main A B", "V1 valve B C", "V2 stuck B C", "V3 valve C D"]
  expect traced(bypassed) == "M1 V1 V2 | V3"
}

test "a ring without valves has no boundary" {
  expect traced(["M1 main A B", "M2 main B C", "M3 main C A"]) == "M1 M3 M2 | "
}

test "the trace agrees with its slow model" (broken: Piece, others: List<Piece>) {
  pieces = [broken] + others
  zone = zone_around(network_from(pieces), [label(broken.from.name), label(broken.to.name)])
  expected = model_zone(pieces, 0)
  expect id_set(zone.inside) == expected.inside and zone.inside.size == expected.inside.size
  expect id_set(zone.boundary) == expected.boundary and zone.boundary.size == expected.boundary.size
}
