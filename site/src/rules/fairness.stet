// The commissions are fair to both wings: a palace and its mirror image show the same progress on
// every one. None of this is built into the page. Most lemmas show that the image has at least as
// much, and are used both ways round.
part of commissions

import ./light { Daylight }
import ./light_symmetry { is_mirrored_plan, light_matches, opposite, passages_match }
import ./paths { is_lit_from, length_limit }
import ./plan { Plan }

spec fn is_mirrored(palace: Palace, image: Palace) -> Bool {
  is_mirrored_plan(palace.plan(), image.plan()) and every spot: Spot {
    image.frescoes.get(opposite(spot)) == palace.frescoes.get(spot)
      and image.jars.get(opposite(spot)) == palace.jars.get(spot)
  }
}

// The proofs that use this can do without it, but only by a long search.
proof fn rooms_match(plan: Plan, image: Plan) {
  require is_mirrored_plan(plan, image)
  claim plan.rooms().all_distinct(spot => spot)
  claim every room in plan.rooms() { image.rooms().has(opposite(room)) }
}

proof fn paths_match(daylight: Daylight, image: Daylight, counted: Counted, spot: Spot) {
  require is_mirrored_plan(daylight.plan, image.plan)
  claim most_along(image, counted, opposite(spot)) >= most_along(daylight, counted, spot)
  decreases length_limit(daylight, spot)

  light_matches(daylight, image, spot)
  prove every from: Spot {
    if is_lit_from(daylight, from, spot) {
      is_lit_from(image, opposite(from), opposite(spot))
        and most_along(image, counted, opposite(from)) >= most_along(daylight, counted, from)
    }
  } by {
    passages_match(daylight.plan, image.plan, from, spot)
    light_matches(daylight, image, from)
    paths_match(daylight, image, counted, from)
  }
}

// If each cell that's worth anything has an opposite that's worth as much, the total is as large.
proof fn sums_match(
  spots: [Spot],
  worth: fn(Spot) -> Int,
  images: [Spot],
  image_worth: fn(Spot) -> Int,
) {
  require spots.all_distinct(spot => spot)
  require every spot in images { image_worth(spot) >= 0 }
  require every spot in spots {
    images.has(opposite(spot)) and image_worth(opposite(spot)) >= worth(spot)
  }

  claim images.sum(image_worth) >= spots.sum(worth)
  decreases spots.size

  if spots.last() is some(last) and images.find(opposite(last)) is some(at) {
    sums_match(spots[..spots.size - 1], worth, images.without(at), image_worth)
  }
}

proof fn counts_match(
  spots: [Spot],
  counts: fn(Spot) -> Bool,
  images: [Spot],
  image_counts: fn(Spot) -> Bool,
) {
  require spots.all_distinct(spot => spot)
  require every spot in spots {
    if counts(spot) { images.has(opposite(spot)) and image_counts(opposite(spot)) }
  }

  claim images.count(image_counts) >= spots.count(counts)

  pigeonhole(spots.filter(counts), spot => opposite(spot), images.filter(image_counts))
}

proof fn bright_rooms_match(palace: Palace, image: Palace, counted: Counted) {
  require is_mirrored(palace, image)
  claim every room in bright_rooms(palace) {
    bright_rooms(image).has(opposite(room))
      and most_along(image.daylight, counted, opposite(room))
        >= most_along(palace.daylight, counted, room)
  } by {
    rooms_match(palace.plan(), image.plan())
    light_matches(palace.daylight, image.daylight, room)
    paths_match(palace.daylight, image.daylight, counted, room)
  }
}

proof fn all_light_matches(palace: Palace, image: Palace) {
  require is_mirrored(palace, image)
  claim every spot: Spot {
    image.daylight.at(opposite(spot)) == palace.daylight.at(spot)
  } by {
    light_matches(palace.daylight, image.daylight, spot)
  }
}

spec fn keeps_up(commission: Commission, palace: Palace, image: Palace) -> Bool {
  commission.progress(image) >= commission.progress(palace)
}

proof fn jars_match(palace: Palace, image: Palace) {
  require is_mirrored(palace, image)
  claim keeps_up(:oil_store, palace, image)
  claim keeps_up(:magazines, palace, image)

  sums_match(
    palace.jars.keys(),
    spot => Int(palace.jars.get(spot) else 0),
    image.jars.keys(),
    spot => Int(image.jars.get(spot) else 0),
  )
}

proof fn depths_match(palace: Palace, image: Palace) {
  require is_mirrored(palace, image)
  claim keeps_up(:inner_room, palace, image)
  claim keeps_up(:long_vista, palace, image)
  claim keeps_up(:deep_well, palace, image)

  bright_rooms_match(palace, image, :rooms)
  bright_rooms_match(palace, image, :well_stories)
}

proof fn well_rooms_match(palace: Palace, image: Palace) {
  require is_mirrored(palace, image)
  claim keeps_up(:well_rooms, palace, image)

  bright_rooms_match(palace, image, :well_stories)
  prove palace.plan().rooms().all_distinct(spot => spot)
  counts_match(
    bright_rooms(palace),
    room => most_along(palace.daylight, :well_stories, room) > 0,
    bright_rooms(image),
    room => most_along(image.daylight, :well_stories, room) > 0,
  )
}

proof fn porches_match(palace: Palace, image: Palace) {
  require is_mirrored(palace, image)
  claim keeps_up(:grandstand, palace, image)

  counts_match(
    palace.plan().pieces.keys(),
    spot => palace.plan().pieces.get(spot) == :porch and faces_court(spot),
    image.plan().pieces.keys(),
    spot => image.plan().pieces.get(spot) == :porch and faces_court(spot),
  )
}

proof fn motifs_match(palace: Palace, image: Palace) {
  require is_mirrored(palace, image)
  claim keeps_up(:every_motif, palace, image)

  if Set.of(palace.frescoes.values().map(motif_for)) returns motifs
      and Set.of(image.frescoes.values().map(motif_for)) returns image_motifs {
    prove every spot, light in palace.frescoes { image.frescoes.get(opposite(spot)) == light }
    prove every light in palace.frescoes.values() { image.frescoes.values().has(light) }
    prove every motif in motifs { image_motifs.has(motif) }
    prove motifs.keys().all_distinct(motif => motif)
    prove every motif in motifs.keys() { image_motifs.keys().has(motif) }
    pigeonhole(motifs.keys(), motif => motif, image_motifs.keys())
  }
}

proof fn frescoes_match(palace: Palace, image: Palace) {
  require is_mirrored(palace, image)
  claim keeps_up(:first_light, palace, image)
  claim keeps_up(:hidden_fresco, palace, image)

  all_light_matches(palace, image)
  pigeonhole(palace.frescoes.keys(), spot => opposite(spot), image.frescoes.keys())
  counts_match(
    palace.frescoes.keys(),
    spot => band_of(palace.daylight.at(spot)) == :dark,
    image.frescoes.keys(),
    spot => band_of(image.daylight.at(spot)) == :dark,
  )
}

proof fn rooms_in_use_match(palace: Palace, image: Palace) {
  require is_mirrored(palace, image)
  claim keeps_up(:gallery, palace, image)
  claim keeps_up(:labyrinth, palace, image)

  all_light_matches(palace, image)
  rooms_match(palace.plan(), image.plan())
  counts_match(
    palace.plan().rooms(),
    room => shows_fresco(palace, room),
    image.plan().rooms(),
    room => shows_fresco(image, room),
  )
  counts_match(
    palace.plan().rooms(),
    room => shows_fresco(palace, room) or holds_oil(palace, room),
    image.plan().rooms(),
    room => shows_fresco(image, room) or holds_oil(image, room),
  )
}

proof fn image_has_as_much(commission: Commission, palace: Palace, image: Palace) {
  require is_mirrored(palace, image)
  claim keeps_up(commission, palace, image)

  match commission {
    :first_light | :hidden_fresco => frescoes_match(palace, image)
    :oil_store | :magazines => jars_match(palace, image)
    :inner_room | :long_vista | :deep_well => depths_match(palace, image)
    :well_rooms => well_rooms_match(palace, image)
    :grandstand => porches_match(palace, image)
    :every_motif => motifs_match(palace, image)
    :gallery | :labyrinth => rooms_in_use_match(palace, image)
  }
}

pub proof fn mirror_images_make_the_same_progress(
  commission: Commission,
  palace: Palace,
  image: Palace,
) {
  require is_mirrored(palace, image)
  claim commission.progress(image) == commission.progress(palace)

  image_has_as_much(commission, palace, image)
  image_has_as_much(commission, image, palace)
}
