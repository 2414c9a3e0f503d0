// The castle's drawings. Each part of a tower is drawn about the middle of its room's floor.
import ../rules/castle { Castle, Route }
import ../rules/place { Place }
import ./emblem { Emblem }
import ./layout { ground, room_radius, shaft_radius }
import ./trail { Point }

// Everything that tourists walk in front of.
pub view Stonework(castle: Castle) {
  live bridges = castle.routes.filter(route => not route.is_door())

  for i, door in castle.routes if door.is_door() key i {
    <path class="gravel" d={layout.trail(castle, door.a, door.b).svg_path()}/>
  }
  <ellipse class="forecourt" cy={layout.crowd_y} rx="134" ry="30"/>
  <CurtainWall half_width={layout.room(castle, :rose).x.abs()}/>
  for i, route in @bridges if not layout.is_long(route) key i {
    <Bridge castle={castle} route={route}/>
  }
  for tower in castle.towers { <Shaft castle={castle} tower={tower}/> }
  for i, route in @bridges if layout.is_long(route) key i {
    <Bridge castle={castle} route={route}/>
  }
  for tower in castle.towers { <Floor at={layout.room(castle, tower)}/> }
}

view CurtainWall(half_width: F64) {
  <rect class="curtain" x={-half_width} y={ground - 34.0} width={half_width * 2.0} height="36"/>
  <path class="battlements" d="M {-half_width} {ground - 38.0} H {half_width}"/>
  <path class="hedge" d="M {-half_width} {ground + 2.0} H {half_width}"/>
}

view Bridge(castle: Castle, route: Route) {
  live deck = layout.trail(castle, route.a, route.b)
  live left = deck_end(@deck.start(), -10.0)
  live right = deck_end(@deck.end(), 10.0)
  live crown = @deck.at(0.5) + Point { y: -16.0 }

  <g class="bridge">
    <path class="arch" d="{@deck.svg_path()} L {@right.pair()} Q {@crown.pair()} {@left.pair()} Z"/>
    <path class="balusters" d={@deck.svg_path()} transform="translate(0 -9)"/>
    <path class="handrail" d={@deck.svg_path()} transform="translate(0 -18)"/>
    <path class="deck" d={@deck.svg_path()}/>
  </g>
}

// Where an arch springs from the tower below one end of its deck.
fn deck_end(end: Point, inward: F64) -> Point { end + Point { x: inward, y: 52.0 } }

view Shaft(castle: Castle, tower: Place) {
  live at = layout.room(castle, tower)
  live drop = ground - @at.y
  live outline =
    "M {-shaft_radius} 0 V {@drop} a {shaft_radius} 13 0 0 0 {shaft_radius * 2.0} 0 V 0 Z"

  <g class="place-{tower.name}" transform="translate({@at.pair()})">
    <ellipse class="shadow" cx="12" cy={@drop + 6.0} rx="76" ry="15"/>
    <path class="stone" d={@outline}/>
    <path fill="url(#courses)" d={@outline}/>
    <path fill="url(#roundness)" d={@outline}/>
    <g transform="translate(0 {@drop + 13.0})">
      if castle.joins(:lawn, tower) {
        <path class="doorway" d="M -20 0 v -42 a 20 20 0 0 1 40 0 v 42 Z"/>
      } else {
        <path class="window" d="M -5 -34 v -18 a 5 5 0 0 1 10 0 v 18 Z"/>
        <path
          class="ivy"
          d="M -46 -6 l 4 -16 l -6 -14 m 8 20 l 12 4 l 14 4 M 44 -6 l -4 -12 l -12 12"
        />
      }
    </g>
  </g>
}

view Floor(at: Point) {
  live corbel = "M {-room_radius} 0 v 9 L {-shaft_radius} 32 a {shaft_radius} 12 0 0 0 {shaft_radius * 2.0} 0 L {room_radius} 9 V 0 Z"

  <g transform="translate({at.pair()})">
    <path class="stone" d={@corbel}/>
    <path fill="url(#roundness)" d={@corbel}/>
    <ellipse class="boards" rx={room_radius - 2.0} ry="17"/>
    <ellipse class="stairwell" cy="-3" rx="15" ry="5"/>
  </g>
}

// The roof comes off together with the room's wall, like the cover of a dish.
pub view Roof(castle: Castle, tower: Place, is_lifted: Bool) {
  live wall = "M {-room_radius} -60 V 0 a {room_radius} 18 0 0 0 {room_radius * 2.0} 0 V -60 Z"
  live cone = "M -93 -57 Q -34 -88 0 -148 Q 34 -88 93 -57 A 93 19 0 0 1 -93 -57 Z"

  <g class="place-{tower.name}" transform="translate({layout.room(castle, tower).pair()})">
    <g class="roof" class.lifted={is_lifted}>
      <path class="plaster" d={@wall}/>
      <path
        class="timbers"
        d="M -80 -58 V 2 M -54 -50 V 12 M 54 -50 V 12 M 80 -58 V 2 M -80 2 L -54 -46 M 80 2 L 54 -46 M -81 0 A 81 17 0 0 0 81 0"
      />
      <path fill="url(#roundness)" d={@wall}/>
      <text class="name" y="-2">{tower.title}</text>
      <path class="pole" d="M 0 -144 v -26"/>
      <path class="flag" d="M 1 -170 q 14 -2 28 7 q -14 2 -28 8 Z"/>
      <path class="tiles" d={@cone}/>
      <path
        class="tile-rows"
        d="M -68 -73 Q 0 -50 68 -73 M -43 -95 Q 0 -80 43 -95 M -21 -119 Q 0 -111 21 -119"
      />
      <path fill="url(#roundness)" d={@cone}/>
      <circle class="roundel" cy="-76" r="21"/>
      <g class="sign"><Emblem place={tower} x="-14" y="-90" width="28" height="28"/></g>
    </g>
  </g>
}

// The fills that the parts above refer to.
pub view Textures() {
  <pattern id="courses" width="58" height="36" patternUnits="userSpaceOnUse">
    <path class="blocks" d="M 6 8 h 14 M 36 17 h 12 M 16 28 h 10"/>
  </pattern>
  <linearGradient id="roundness">
    <stop offset="0" stop-color="#fff" stop-opacity="0.05"/>
    <stop offset="0.25" stop-color="#fff" stop-opacity="0.2"/>
    <stop offset="0.5" stop-color="#fff" stop-opacity="0"/>
    <stop offset="0.55" stop-color="#2b1d4a" stop-opacity="0"/>
    <stop offset="1" stop-color="#2b1d4a" stop-opacity="0.32"/>
  </linearGradient>
}
