// A small plan of a courtyard, to choose it by.
import ./rules/courtyard { Courtyard }
import ./rules/stone { Stone }
import ./rules/world { height, width }

pub view Plan(courtyard: Courtyard) {
  <svg class="plan" viewBox="0 {-height} {width} {2.0 * height}" aria-hidden="true">
    <g transform="scale(1 -1)">
      <rect width={width} height={height} fill="#f4d9ab"/>
      <rect y={-height} width={width} height={height} fill="#1b3a5c"/>
      for i, stone in courtyard.stones key i { <Outline stone={stone}/> }
      for i, prize in courtyard.prizes key i {
        center = prize.world.show(prize.position())
        <circle
          cx={center.x}
          cy={center.y}
          r="22"
          fill={if prize.world == :courtyard { "#e2670f" } else { "#f4f8ff" }}
        />
      }
    </g>
  </svg>
}

view Outline(stone: Stone) {
  <g fill={if stone.world == :courtyard { "#a3402c" } else { "#9fe3dc" }}>
    match stone.shape {
      :disc(center, radius) => <circle cx={center.x} cy={stone.world.show(center).y} r={radius}/>
      :polygon(corners) => <polygon
        points={corners.map(corner => "{corner.x},{stone.world.show(corner).y}").join(" ")}
      />
    }
  </g>
}
