const thumbnail = Extent { width: 32, height: 18 }

test "every look goes from noon to dusk, by way of something else" {
  noon = scenery.paint(thumbnail, :noon)
  dusk = scenery.paint(thumbnail, :dusk)
  for look in looks(thumbnail) {
    frames = film(Transition(noon, dusk, look.mask, look.style))
    expect frames.first() == noon and frames.last() == dusk
    expect frames[20] != noon and frames[20] != dusk
  }
}

test "the hasty reader ends up at dusk" {
  expect film_hasty_reader(thumbnail).last() == scenery.paint(thumbnail, :dusk)
}

test "the reader who rolls back passes over dusk, and then reads it again" {
  var seen = film_rolling_back(thumbnail).filter_map(frame => {
    scenery.Hour.all.first_where(hour => scenery.paint(thumbnail, hour) == frame)?.name
  })

  seen.dedup()
  expect seen == ["noon", "dusk", "night", "noon", "dusk", "night"]
}

test "a saved film has its pixels, and ends as a PNG does" {
  dot = Picture.filled(Extent(1, 1), Color { red: 1, green: 2, blue: 3 })
  file = apng.encode([dot, dot], tick)
  expect file.contains([0x78, 0x01, 1, 5, 0, 250, 255, 0, 1, 2, 3, 255, 0x01, 0x14, 0x01, 0x06])
  expect file.ends_with(['I', 'E', 'N', 'D', 0xae, 0x42, 0x60, 0x82])
}
