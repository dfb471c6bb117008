// The planting plan's drawing to scale.
import viewport
import extra/zoomable { Zoomable }
import ../art/sheet { Mark, Sheet, Tag, links_between }
import ../art/sketch { outline_path }
import ../rules/planting { Listing }
import ../state/plan

pub view PlantingDrawing(listings: List<Listing>) {
  live outline = plan.shown.bed.outline
  live bounds = @outline.bounds()
  live marks = listings.flat_map(listing => listing.places.map(place => Mark {
    group: listing.group,
    place,
    radius: F64(listing.ground),
  }))

  // A phone's drawing is smaller, so its lettering takes more of the bed.
  live span = if viewport.width < 576 { 360.0 } else { 640.0 }
  live sheet = Sheet(@bounds.width(), @bounds.depth(), @marks, @span)

  <figure class="drawing">
    <Zoomable label="Drawing of the bed">
      <svg
        id="sheet"
        viewBox={@sheet.view_box()}
        style.--point="{@sheet.point}px"
        role="img"
        aria-label="The planting plan, to scale"
      >
        <Rulers sheet={@sheet} width={@bounds.width()} depth={@bounds.depth()}/>
        <path
          class="outline"
          d={outline_path(@outline)}
          transform="translate({-@bounds.left} {-@bounds.top})"
        />
        for tag in @sheet.tags {
          (x, y) = tag.area.middle()
          <line class="leader" x1={x} y1={y} x2={tag.plant.from_left} y2={tag.plant.from_back}/>
        }
        for listing in listings { <path class="links" d={links_between(listing.places)}/> }
        for listing in listings { <MarkedGroup listing={listing} point={@sheet.point}/> }
        for tag in @sheet.tags { <NumberTag tag={tag}/> }
      </svg>
    </Zoomable>
    <figcaption class="muted">
      <span><i class="corner"></i>"Measure from this corner"</span>
      <span><i></i>"To plant"</span>
      <span><i class="in-ground"></i>"In the ground"</span>
      <span>"Lines join each group's plants to its number."</span>
    </figcaption>
  </figure>
}

// The meter grid, the corner that it starts from, and the bed's width and depth.
view Rulers(sheet: Sheet, width: Int, depth: Int) {
  (frame, point) = (sheet.frame, sheet.point)
  (below, beside, tick) = (frame.bottom + 10.0 * point, frame.right + 8.0 * point, 3.0 * point)

  for meter in 0..=width / 100 {
    <line class="grid" x1={100 * meter} x2={100 * meter} y1={frame.top - 6.0 * point} y2={depth}/>
    if meter % sheet.label_step() == 0 {
      <Words
        class="across"
        x={F64(100 * meter)}
        y={frame.top - 13.0 * point}
        point={point}
        text="{meter} m"
      />
    }
  }
  for meter in 0..=depth / 100 {
    <line class="grid" y1={100 * meter} y2={100 * meter} x1={frame.left - 6.0 * point} x2={width}/>
    if meter % sheet.label_step() == 0 {
      <Words
        class="down"
        x={frame.left - 7.0 * point}
        y={F64(100 * meter)}
        point={point}
        text="{meter} m"
      />
    }
  }
  <Words x={F64(width) / 2.0} y={frame.top - 25.0 * point} point={point} text="Back"/>
  <path
    class="measure"
    d="M0 {below}H{width}M0 {below - tick}v{2.0 * tick}M{width} {below - tick}v{2.0 * tick}"
  />
  <Words
    class="size"
    x={F64(width) / 2.0}
    y={below + 10.0 * point}
    point={point}
    text="{width} cm wide"
  />
  <path
    class="measure"
    d="M{beside} 0V{depth}M{beside - tick} 0h{2.0 * tick}M{beside - tick} {depth}h{2.0 * tick}"
  />
  <Words
    class="size sideways"
    x={beside + 10.0 * point}
    y={F64(depth) / 2.0}
    point={point}
    text="{depth} cm deep"
  />
  <path class="origin" d="M0 -5L5 0L0 5L-5 0z" transform="scale({point})"/>
}

view MarkedGroup(listing: Listing, point: F64) {
  // A small plant has finer lines and lettering, or it would be a blot. Zooming in shows them.
  (pen, lettering) = (min(point, F64(listing.ground) / 5.0), min(point, F64(listing.ground) / 14.0))

  <g
    data-group="{listing.group}"
    class.in-ground={plan.shown.is_in_ground(listing.group)}
    style.--pen="{pen}px"
  >
    for index, place in listing.places key index {
      <circle class="plant" cx={place.from_left} cy={place.from_back} r={listing.ground}/>
      <circle class="center" cx={place.from_left} cy={place.from_back} r={1.2 * pen}/>
      <Words
        x={F64(place.from_left)}
        y={F64(place.from_back) - 1.2 * pen - 4.6 * lettering}
        point={lettering}
        text="{listing.group}"
      />
    }
  </g>
}

view NumberTag(tag: Tag) {
  (area, (x, y)) = (tag.area, tag.area.middle())

  <g class="tag">
    <rect
      x={area.left}
      y={area.top}
      width={area.width()}
      height={area.height()}
      rx={area.height() / 5.0}
    />
    <Words x={x} y={y} point={tag.point} text="{tag.group}"/>
  </g>
}

// Words are scaled, since a browser measures a font badly if it's a fraction of a pixel high.
view Words(text: Text, x: F64, y: F64, point: F64, ...g) {
  <g transform="translate({x} {y}) scale({point})" ...><text>{text}</text></g>
}
