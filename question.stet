// Finds where a sprite touches a color, without drawing the stage.
//
// The search takes the asker's tiles in turn, or just those where its own color can be, and narrows
// each in three steps:
// 1. The tile is skipped if no mixture of all the colors in it could be a wanted one.
// 2. The asker's row spans are overlapped with the other sprites', from front to back. That shows
//    what each pixel's color is made of, and rules out those whose parts can't give a wanted one.
// 3. The few pixels that are left are sampled, by the same code that draws the stage: first the
//    asker's, if it names a color of its own, and then the stage's.
//
// It's inlined into the stage's calls, so that their versions for a plain Color test no options.

part proofs/question

import idmap { Id }
import ./color { Color }
import ./gamut { Directions, Distances, Target, all_directions }
import ./geometry { Rect, no_rect }
import ./layers { Meeting }
import ./painter { Painter }
import ./runs { Run }
import ./scene { Scene }
import ./shades { Shades }
import ./sprite { Sprite }
import ./tile { Mask, Pixel, Tile }

pub type Question { scene: Scene, asker: Id<Sprite>, wanted: Shades, own: Shades? }
  claim @scene.left_out == @asker and @scene.layers.sprites.has(@asker)

pub inline fn Question.new(
  scene: Scene,
  asker: Id<Sprite>,
  wanted: Shades,
  own: Shades?,
) -> Question {
  proved require scene.left_out == asker, scene.layers.sprites.has(asker)

  Question { scene, asker, wanted, own }
}

// Whether the asker asks at a pixel, and the scene, which leaves it out, has a match there.
pub spec fn Question.touches(self, pixel: Pixel) -> Bool {
  @is_asking(pixel) and @wanted.has(@scene.color_at(pixel))
}

spec fn Question.is_asking(self, pixel: Pixel) -> Bool {
  own = @own else return @is_opaque(pixel)
  own.has(@scene.layers.sprites.at(@asker).color_at(pixel))
}

spec fn Question.is_opaque(self, pixel: Pixel) -> Bool {
  @scene.layers.sprites.at(@asker).color_at(pixel).is_opaque()
}

pub inline fn Question.has_contact(self) -> Bool {
  claim result == any pixel: Pixel { @touches(pixel) }

  if @wanted.is_empty() { return false }

  (tiles, distances) = (@asking_tiles(), Distances(@wanted))
  for here in tile.tiles_in(tiles) {
    invariant every pixel: Pixel {
      if @touches(pixel) { _rest.has(pixel.tile()) }
    }

    if @hits_in(here, distances) is some(hits) {
      proof tile.has_a_pixel(here, hits)
      return true
    }
  }

  false
}

// Returns every pixel that touches, from the top row down, in runs that are as long as they can be.
pub inline fn Question.contact(self) -> List<Run> {
  claim runs.are_tidy(result) and every pixel: Pixel { runs.have(result, pixel) == @touches(pixel) }

  var contact = List<Run>(), found = List<(Tile, Mask)>()
  if @wanted.is_empty() { return contact }

  (tiles, distances) = (@asking_tiles(), Distances(@wanted))
  for band in tiles.top..tiles.bottom {
    invariant every pixel: Pixel {
      runs.have(contact, pixel) == (@touches(pixel) and pixel.tile().band < band)
    }

    found.clear()
    for column in tiles.left..tiles.right {
      invariant runs.are_in_band(found, band)
        and every at in 0..found.size { found[at].0.column < column }
      invariant every pixel: Pixel {
        runs.is_marked(found, pixel)
          == (@touches(pixel) and pixel.tile().band == band and pixel.tile().column < column)
      }

      here = Tile { column, band }
      if @hits_in(here, distances) is some(hits) { found.push((here, hits)) }
    }

    runs.add_band(edit contact, band, found)
  }

  contact
}

// Returns the columns and bands of the tiles that may have a pixel that asks.
inline fn Question.asking_tiles(self) -> Rect {
  spec all = @scene.layers.sprites.at(@asker).tiles
  claim result == all or result.is_part_of(all)
  claim every pixel: Pixel {
    if @is_asking(pixel) { pixel.tile().is_in(result) }
  }

  asker = @scene.layers.sprites.at(@asker)
  own = @own else return asker.tiles
  palette = asker.costume.palette()
  target = Distances(own).target(0)  // Its own texels aren't mixed with anything.
  prove every pixel: Pixel {
    if @is_asking(pixel) {
      palette.may_have(own)
        and palette.is_source(
          asker.color_at(pixel),
          asker.texel_x(pixel),
          asker.texel_y(pixel),
          target,
          0,
        )
    }
  } by {
    gamut.match_reaches(asker.color_at(pixel), own)
  }

  if own.is_empty() or not palette.may_have(own) { return no_rect }
  area = asker.area_of(palette.sources_of(target, 0))
  tile.covering(area).overlap(asker.tiles)
}

// Returns the pixels of one of the asker's tiles that touch, if any do.
inline fn Question.hits_in(self, here: Tile, distances: Distances) -> Mask? {
  proved require here.is_in(@scene.layers.sprites.at(@asker).tiles), distances.wanted == @wanted
  claim every pixel: Pixel {
    if pixel.tile() == here {
      @touches(pixel) == (result is some(hits) and tile.has(hits, pixel))
    }
  }

  claim if result is some(hits) { not tile.is_empty(hits) }

  target = distances.target(@scene.layers.depth(here) + 1)  // The pen is mixed too.
  (on_ground, in_layers) =
    (@scene.ground.gamut(here).reach(target), @scene.layers.reach(here, target))
  prove every pixel: Pixel {
    if pixel.tile() == here and @touches(pixel) { (on_ground | in_layers) == all_directions }
  } by {
    tile_has_every_direction(self, target, in_layers, pixel)
  }

  if (on_ground | in_layers) != all_directions { return none }

  var suspects = try @candidates(here, target)
  if @own is some(own) {
    suspects = matching_pixels(@scene.layers.sprites.at(@asker), own, here, suspects)
    if tile.is_empty(suspects) { return none }
  }

  hits = @hits_among(here, suspects)
  if tile.is_empty(hits) { none } else { hits }
}

// Returns the asker's opaque pixels that may be on a match, if there are any. It reads no texel.
inline fn Question.candidates(self, here: Tile, target: Target) -> Mask? {
  proved require here.is_in(@scene.layers.sprites.at(@asker).tiles), @is_target(target, here)
  claim every pixel: Pixel {
    is_kept = result is some(kept) and tile.has(kept, pixel)
    if pixel.tile() == here {
      (is_kept or not @touches(pixel)) and (@is_opaque(pixel) or not is_kept)
    }
  }

  open = @scene.layers.opaque_pixels(@asker, here)
  var search = Search { open }, walk = @scene.layers.walk(here, @asker)
  loop {
    invariant walk.is_of(@scene.layers, here, @asker) and @is_sound(search, here, walk.level)

    spec above = walk.level
    met = walk.next() else {
      proof blank_layers_are_passed(self, search, here, 0, above)
      @meet_ground(edit search, here, target)
      break
    }

    // The walk only skips layers that show nothing here.
    proof blank_layers_are_passed(self, search, here, walk.level + 1, above)
    @meet_opaque_pixels(edit search, here, target, met, proof_only(walk.level))
    if tile.is_empty(search.open) { break }
    @meet_soft_pixels(edit search, here, target, met, proof_only(walk.level))
  }

  if search.has_source and not tile.is_empty(search.found) { search.found } else { none }
}

// A pixel is open until it meets something opaque, and tinted once it has met something
// translucent. `tints` is the reach of all that any pixel has been tinted by.
type Search {
  open: Mask,
  tinted: Mask = tile.no_pixels,
  tints: Directions = 0,
  found: Mask = tile.no_pixels,
  has_source: Bool = false,
}

// Closes the pixels where a sprite is opaque, and keeps those where its texel may give a match.
inline fn Question.meet_opaque_pixels(
  self,
  edit search: Search,
  here: Tile,
  target: Target,
  met: Meeting,
  layer: ProofOnly<Size>,
) {
  proved require @is_at(met, search, here, target, layer)
  claim @is_sound(search, here, layer + 1) and search.has_closed(met.drawn.opaque)

  proof opaque_texels_are_sources(self, search, here, target, met, layer)
  palette = met.costume.palette()
  if palette.may_give(target, search.tints) {
    able = tile.either(search.tinted, tile.all_if(palette.may_have(@wanted)))
    covered = tile.both(tile.both(search.open, met.drawn.opaque), able)
    if not tile.is_empty(covered) {
      sources = @scene.layers.sprites.at(met.key).area_of(palette.sources_of(target, search.tints))
      search.found = tile.either(search.found, tile.both(covered, here.mask(sources)))
      search.has_source = true
    }
  }

  search.open = tile.without(search.open, met.drawn.opaque)
}

// Tints the pixels that are still open where a sprite shows.
inline fn Question.meet_soft_pixels(
  self,
  edit search: Search,
  here: Tile,
  target: Target,
  met: Meeting,
  layer: ProofOnly<Size>,
) {
  proved require @is_at(met, search, here, target, layer), search.has_closed(met.drawn.opaque)
  claim @is_sound(search, here, layer)

  spec before = search
  soft = tile.both(search.open, met.drawn.shown)
  search.tinted = tile.either(search.tinted, soft)

  // An `if` here would often be mispredicted.
  search.tints |= met.tints.reach(target) * u32(Int(not tile.is_empty(soft)))
  proof soft_pixels_stay_pending(self, before, search, here, target, met, layer)
}

// Keeps the pixels that are still open, wherever the ground may give a match.
inline fn Question.meet_ground(self, edit search: Search, here: Tile, target: Target) {
  proved require @is_target(target, here), @is_sound(search, here, 0)
  claim every pixel: Pixel {
    if pixel.tile() == here {
      (search.has_found(pixel) or not @touches(pixel))
        and (@is_opaque(pixel) or not tile.has(search.found, pixel))
    }
  }

  on_ground = @scene.ground.gamut(here).reach(target)
  prove every pixel: Pixel {
    if pixel.tile() == here and @touches(pixel) and @is_pending(search, 0, pixel) {
      (search.tints | on_ground) == all_directions
        and (tile.has(search.tinted, pixel) or on_ground == all_directions)
    }
  } by {
    ground_has_the_rest(self, target, search.tints, tile.has(search.tinted, pixel), pixel)
  }

  if (search.tints | on_ground) == all_directions {
    able = tile.either(search.tinted, tile.all_if(on_ground == all_directions))
    search.found = tile.either(search.found, tile.both(search.open, able))
    search.has_source = true
  }
}

// Returns those of the mask's pixels where a sprite's own color matches.
simd fn matching_pixels(sprite: Sprite, own: Shades, here: Tile, mask: Mask) -> Mask {
  proved require sprite.shows_all(here, mask)
  claim every pixel: Pixel {
    if pixel.tile() == here {
      tile.has(result, pixel) == (tile.has(mask, pixel) and own.has(sprite.color_at(pixel)))
    }
  }

  var pixels = tile.blank
  sprite.sample(here, mask, edit pixels)
  own.matches(pixels, mask)
}

simd fn Question.hits_among(self, here: Tile, mask: Mask) -> Mask {
  proved require here.is_in(tile.covering(@scene.ground.bounds))
  claim every pixel: Pixel {
    if tile.has(result, pixel) { tile.has(mask, pixel) }
  }

  claim every pixel: Pixel {
    if painter.is_wanted(@scene, here, mask, pixel) {
      tile.has(result, pixel) == @wanted.has(@scene.color_at(pixel))
    }
  }

  var brush = Painter()
  brush.paint(@scene, here, mask)
  @wanted.matches(brush.pixels, mask)
}
