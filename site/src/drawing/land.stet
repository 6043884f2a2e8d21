// The islands, and the beach at the far side of the bay.
import vectors { vec2 }
import ../rules/bay { Bay, Island, half_width }
import ./brush { around, scatter }
import ./props { Prop, bunting_colors, draw_prop }
import ./scene { Scene }

const grass_height = 0.55

// The beach is far enough past the finish for the fastest tub to glide to a stop.
const finish_to_beach = 9.0

pub fn draw_shallows(scene: Scene, bay: Bay) {
  Scene { brush, camera, weather, seconds } = scene
  for island in bay.islands {
    surf = 0.3 + 0.15 * (seconds * 1.3 + island.center.y).sin()
    brush.shape("{weather.shallows}55", camera.see_circle(island.center, island.radius + 2.2))
    brush.shape("{weather.shallows}99", camera.see_circle(island.center, island.radius + 1.1))
    brush.shape("{weather.whitewash}cc", camera.see_circle(island.center, island.radius + surf))
  }
}

pub fn draw_land(scene: Scene, bay: Bay) {
  draw_beach(scene, bay.length + finish_to_beach)
  for island in reverse bay.islands { draw_island(scene, island) }

  props = bay.islands.flat_map(props_on) + seafront(bay.length + finish_to_beach)
  furthest_first = props.sorted_by(prop => -prop.place.y)
  for prop in furthest_first.filter(prop => prop.place.y > bay.length) { draw_prop(scene, prop) }

  // The bunting fades sooner than other things, since the tub may stop just past it.
  finish = vec2(0.0, bay.length)
  opacity = 1.0 + scene.camera.ahead_of_tub(finish)
  scene.brush.faded(opacity, () => scene.stand(finish, 0.0, () => draw_finish(scene)))
  for prop in furthest_first.filter(prop => prop.place.y <= bay.length) { draw_prop(scene, prop) }
}

// The sand's edge is exactly the circle that the tub bumps into.
fn draw_island(scene: Scene, island: Island) {
  Scene { brush, camera, weather, .. } = scene
  Island { center, radius, scenery } = island
  shore = camera.see_circle(center, radius)
  brush.shape(weather.sand, shore)
  brush.shape("#6b4a2028", shore)
  brush.shape(weather.sand, camera.see_circle(center, radius - 0.35, up: 0.2))
  if scenery == :rocks { return }

  lawn = max(radius * 0.7, radius - 2.4)
  brush.shape(weather.leaves, camera.see_circle(center, lawn, up: 0.25))
  brush.shape(weather.grass, camera.see_circle(center, lawn, up: grass_height))
  brush.shape("#ffffff14", camera.see_circle(center, lawn * 0.72, up: grass_height))
}

// Props are set out in a sunflower's spiral, which spreads any number of them evenly.
fn props_on(island: Island) -> List<Prop> {
  Island { center, radius, scenery } = island
  if scenery == :lighthouse {
    return [Prop { kind: scenery, place: center, up: grass_height, size: 1.15 }]
  }

  count = (radius * 0.9).to_int_clamped(3, 16)
  List.filled_by(count, i => {
    seed = F64(i) + center.y
    out = ((F64(i) + 0.3) / F64(count)).sqrt() * max(radius * 0.6, radius - 3.5)
    Prop {
      kind: if scenery == :huts and i % 2 == 1 { :pines } else { scenery },
      place: center + around(seed * 2.4) * out,
      up: if scenery == :rocks { 0.2 } else { grass_height },
      size: 0.8 + 0.4 * scatter(seed),
    }
  })
}

fn seafront(shore: F64) -> List<Prop> {
  List.filled_by(17, i => Prop {
    kind: if i % 3 == 0 { :palms } else { :huts },
    place: vec2(F64(i - 8) * 4.6, shore + 8.0 + 2.0 * scatter(F64(i))),
    up: 0.0,
    size: 1.4,
  })
}

fn draw_beach(scene: Scene, shore: F64) {
  Scene { brush, camera, weather, seconds } = scene
  surf = 0.5 + 0.3 * seconds.sin()
  strips = [
    (weather.shallows, -2.5),
    (weather.whitewash, -surf),
    (weather.sand, 0.0),
    (weather.grass, 16.0),
  ]
  for (color, inland) in strips {
    edge = camera.see(vec2(0.0, shore + inland)).y
    brush.box(color, 0.0, camera.horizon, brush.width, edge - camera.horizon)
  }

  brush.wash(weather.hills, "{weather.hills}00", camera.horizon, camera.horizon + camera.zoom * 1.6)
}

fn draw_finish(scene: Scene) {
  Scene { brush, weather, seconds, .. } = scene
  string = List.filled_by(29, i => {
    across = F64(i - 14) / 14.0
    vec2(across * half_width, -5.0 - 2.5 * across * across)
  })

  for x in [-half_width, half_width] {
    brush.line(weather.whitewash, 0.35, [vec2(x, 0.0), vec2(x, -7.7)])
  }

  brush.line(weather.whitewash, 0.07, string)
  for i in 1..string.size {
    tip = string[i - 1].mix(string[i], 0.5) + vec2(0.15 * (seconds * 5.0 + F64(i)).sin(), 1.2)
    brush.shape(bunting_colors[i % bunting_colors.size], [string[i - 1], string[i], tip])
  }
}
