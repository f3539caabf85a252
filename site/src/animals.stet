// The animals' portraits. Each is drawn about the origin, and is some 48 units across.
import ./wildlife { Species }

const ink: Literal = "#22303a"
const cream: Literal = "#fffaf0"
const gold: Literal = "#ffd84d"
const pink: Literal = "#ff8fb8"

pub view Animal(species: Species) {
  <g
    class="animal animal-{species.name}"
    stroke={ink}
    stroke-width="1.5"
    stroke-linejoin="round"
    stroke-linecap="round"
  >
    match species {
      :herring => <Herring/>
      :puffin => <Puffin/>
      :frog => <Frog/>
      :hedgehog => <Hedgehog/>
      :axolotl => <Axolotl/>
      :jackalope => <Jackalope/>
      :jelly => <Jelly/>
      :snail => <Snail/>
      :serpent => <Serpent/>
      :moth => <Moth/>
      :whale => <Whale/>
      :turtle => <Turtle/>
    }
  </g>
}

pub view Portrait(species: Species) {
  <svg class="portrait depth-{species.depth()}" viewBox="-30 -30 60 60" aria-hidden="true">
    <Animal species={species}/>
  </svg>
}

view Dot(x: F64, y: F64, size: F64 = 1.5, color: Literal = ink) {
  <circle cx={x} cy={y} r={size} fill={color} stroke="none"/>
}

view Line(d: Str, color: Literal = ink, width: F64 = 1.3) {
  <path d={d} fill="none" stroke={color} stroke-width={width}/>
}

// A thick line with an inked edge.
view Limb(d: Str, color: Literal, width: F64) {
  <Line d={d} width={width + 2.6}/>
  <Line d={d} color={color} width={width}/>
}

view Blossom(x: F64, y: F64, color: Literal) {
  <path
    transform="translate({x} {y})"
    d="M-2-2a2 2 0 1 1 4 0a2 2 0 1 1 0 4a2 2 0 1 1-4 0a2 2 0 1 1 0-4"
    fill={color}
    stroke="none"
  />
  <Dot x={x} y={y} color={gold}/>
}

view Star(x: F64, y: F64, size: F64) {
  <path
    transform="translate({x} {y}) scale({size})"
    d="M0-1Q0 0 1 0Q0 0 0 1Q0 0-1 0Q0 0 0-1"
    fill={gold}
    stroke="none"
  />
}

view Herring() {
  <path d="M-9 0L-19-7L-16 0L-19 7ZM-2-5L-3-11L6-6Z" fill="#8fb6c9"/>
  <path d="M-12 0Q5-14 19 0Q5 13-12 0Z" fill="#d5e7ee"/>
  <Line d="M8-4Q6 0 8 4M-6 0H3" color="#7399ad"/>
  <Dot x={12.5} y={-1.0}/>
}

view Puffin() {
  <Limb d="M-4 14V19H0M4 14V19H8" color="#ff8a3d" width={1.6}/>
  <path d="M-7-9C-7-22 10-21 10-9Q14 6 7 14Q-2 18-9 13L-16 13Q-9 2-7-9Z" fill="#2b3946"/>
  <path d="M2-1Q8-3 10-1Q11 9 5 14Q-2 16-5 13Q2 8 2-1Z" fill={cream} stroke="none"/>
  <Dot x={3.5} y={-10.5} size={5.8} color={cream}/>
  <path d="M9-15Q17-14 19-8Q14-5 9-6Z" fill="#ff7433"/>
  <Line d="M11-13V-7.5" color={gold}/>
  <Dot x={4.5} y={-11.5}/>
}

view Frog() {
  <path d="M2 11L15 17C2 22-21 19-21 11C-21 2 21 1 21 12Z" fill="#2f8f55"/>
  <path d="M-8 12C-19 12-15-2-7 4H7C15-2 19 12 8 12Z" fill="#7cc943"/>
  <path
    d="M-10-8C-14-18-2-19-2-11H2C2-19 14-18 10-8Q14-2 8 2L7 12H-7L-8 2Q-14-2-10-8Z"
    fill="#a2e05a"
  />
  <Dot x={0.0} y={6.5} size={4.5} color="#eef9c4"/>
  <Dot x={-6.3} y={-11.5} size={1.9}/>
  <Dot x={6.3} y={-11.5} size={1.9}/>
  <Line d="M-6-4.5Q0 0 6-4.5"/>
}

view Hedgehog() {
  <Line d="M-9 11V15M5 11V15" width={3.0}/>
  <path d="M5-5Q13-3 21 5Q14 13 0 12Z" fill="#f6dcb4"/>
  <path
    d="M-17 12L-22 7L-18 4L-22-2L-16-3L-18-10L-11-9L-10-16L-4-12L0-17L3-11L9-13L9-6L12-4Q4 1 6 12Z"
    fill="#86573a"
  />
  <Blossom x={-10.0} y={-3.0} color={pink}/>
  <Blossom x={0.0} y={-7.0} color={cream}/>
  <Blossom x={-3.0} y={5.0} color={pink}/>
  <Blossom x={-13.0} y={6.5} color={cream}/>
  <Dot x={12.0} y={3.0}/>
  <Dot x={21.0} y={5.0} size={2.0}/>
}

view Axolotl() {
  <path d="M8 5Q9 19-5 19Q-19 19-22 7Q-12 13-6 5Z" fill="#ffb9d0"/>
  <Limb
    d="M-9-6L-15-13M-10-2L-19-5M-10 2L-17 3M13-6L19-13M14-2L22-5M14 2L21 3"
    color="#ff5d96"
    width={2.6}
  />
  <ellipse cx="2" cy="-1" rx="14" ry="10.5" fill="#ffd0df"/>
  <path d="M-4-10L-6-20L-1-16L2-22L5-16L10-20L8-10Z" fill={gold}/>
  <Dot x={-5.0} y={-2.0} size={1.8}/>
  <Dot x={9.0} y={-2.0} size={1.8}/>
  <Line d="M-2 2Q2 6 6 2M-1 13L1 15"/>
}

view Jackalope() {
  <Limb d="M7-8L5-22M6-15L1-19M11-8L16-22M14-16L20-17" color="#ffe9b0" width={1.7}/>
  <circle cx="-16" cy="11" r="4" fill={cream}/>
  <path d="M-12 19C-21 4-7-4 4 1L11 5L10 16Q15 17 13 19Z" fill="#efe0cd"/>
  <path d="M4-3Q-10-3-14-14Q-2-15 6-7Z" fill="#ffd0d6"/>
  <path d="M2-4C3-13 16-11 19-1C17 7 1 7 2-4Z" fill={cream}/>
  <Line d="M-7 8Q1 8-1 16H3"/>
  <Dot x={11.5} y={-3.5} size={1.7}/>
  <Dot x={18.5} y={-1.0} color="#e0527f"/>
}

view Jelly() {
  <Dot x={0.0} y={-4.0} size={22.0} color="#fff2a833"/>
  <Line
    d="M-10 4q-4 5 0 9t-1 8M-3 4q-4 5 0 10t0 9M4 4q4 5 0 10t0 8M10 4q4 5 1 8t1 7"
    color="#c8f6ff"
    width={2.0}
  />
  <Limb d="M-3-18a3.2 3.2 0 1 1 6 0" color={gold} width={1.2}/>
  <path d="M-15 2C-18-24 18-24 15 2Q11 7 7.5 3Q4 8 0 3Q-4 8-7.5 3Q-11 7-15 2Z" fill="#d9f8ff"/>
  <path d="M0-14Q7-6 4-2Q0 1-4-2Q-6-6 0-14Z" fill="#ff9d2e" stroke="none"/>
  <Dot x={0.0} y={-4.0} size={2.4} color="#fff2a8"/>
  <Dot x={-9.0} y={-3.0}/>
  <Dot x={9.0} y={-3.0}/>
}

view Snail() {
  <path d="M-4-15L-25-22V-9ZM-4-15L22-24V-10Z" fill="#fff6b8b0" stroke="none"/>
  <Line d="M14 5L12-3M18 5L21-2"/>
  <path d="M-22 19Q-14 12 9 12C9 1 22 1 20 11Q19 19 11 19Z" fill="#c9eda0"/>
  <path d="M-13 13L-9-11H1L5 13Z" fill={cream}/>
  <path d="M-9.8-6H1.8L2.7-1H-10.7ZM-11.5 4H3.5L4.3 9H-12.3Z" fill="#e23d3d" stroke-width="0.8"/>
  <path d="M-8-11V-18H0V-11Z" fill={gold}/>
  <path d="M-10-18L-4-24L2-18Z" fill="#e23d3d"/>
  <Dot x={12.0} y={-3.0} size={2.0}/>
  <Dot x={21.0} y={-2.0} size={2.0}/>
  <Line d="M14 10Q16 12 18 10"/>
}

view Serpent() {
  coils = "M-19 2C-19 22-7 20-8 6C-9-12 3-10 2 5C1 22 15 20 13 3Q11-6 12-11"

  <path d="M-19 4L-24-7L-19-4L-14-7ZM9-13L3-21L10-19L12-25L16-17Z" fill={gold}/>
  <Limb d={coils} color="#58e6d0" width={5.0}/>
  <path
    d={coils}
    fill="none"
    stroke={cream}
    stroke-width="5"
    stroke-dasharray="2 5"
    stroke-linecap="butt"
  />
  <path d="M8-12C8-21 20-19 24-12C23-6 8-4 8-12Z" fill="#58e6d0"/>
  <Dot x={16.0} y={-13.5} size={1.7}/>
}

view Moth() {
  for facing in [1, -1] {
    <g transform="scale({facing} 1)">
      <path d="M1 0Q19 0 16 11Q11 14 12 23Q3 17 1 6Z" fill="#b48cf2"/>
      <path d="M1-5Q12-21 24-16Q25 4 1 3Z" fill="#6d45c9"/>
      <path d="M7-5Q12-14 21-10Q17-1 7-5Z" fill={cream} stroke-width="1"/>
      <Dot x={14.0} y={-7.5} size={2.6}/>
      <Star x={10.0} y={8.0} size={4.0}/>
      <Line d="M1-11Q2-19 7-21"/>
    </g>
  }
  <ellipse cx="0" cy="2" rx="3.2" ry="10" fill={cream}/>
  <circle cx="0" cy="-8" r="4.2" fill={gold}/>
  <Dot x={0.0} y={-8.0}/>
}

view Whale() {
  <path
    d="M23 5C23-13-1-12-7 0Q-13 6-15-4Q-9-7-9-13Q-15-13-17-9Q-20-13-25-11Q-24-5-20-4C-21 20 23 24 23 5Z"
    fill="#4553d8"
    stroke="#cdd6ff"
  />
  <path d="M22 8Q12 11 7 8Q2 13-6 14.5Q16 21 22 8Z" fill="#cdd6ff" stroke="none"/>
  <Line d="M-11 7L-3 5L2-3L10-4" color="#aab6ff" width={0.6}/>
  <Star x={-11.0} y={7.0} size={3.0}/>
  <Star x={-3.0} y={5.0} size={3.5}/>
  <Star x={2.0} y={-3.0} size={3.0}/>
  <Star x={10.0} y={-4.0} size={2.5}/>
  <Star x={9.0} y={-14.0} size={3.5}/>
  <Star x={3.0} y={-20.0} size={4.5}/>
  <Star x={16.0} y={-20.0} size={5.0}/>
  <Dot x={15.0} y={3.0} size={1.8} color={cream}/>
}

view Turtle() {
  <path d="M-14 7Q-21 14-19 19Q-10 18-7 9ZM4 9Q4 19 12 20Q15 13 11 7Z" fill="#63c29a"/>
  <path d="M12 2C13-9 26-7 25 1Q24 8 12 8Z" fill="#63c29a"/>
  <path d="M-21 6C-21-23 16-23 16 6Z" fill="#1f7fa3"/>
  <ellipse cx="-2.5" cy="-4" rx="12" ry="7.5" fill="#74b05c" stroke="#f3e3b0" stroke-width="1"/>
  <ellipse cx="-2.5" cy="-4" rx="6.5" ry="4" fill="#2fa9b8" stroke="#f3e3b0" stroke-width="1"/>
  <Dot x={-2.5} y={-4.0} size={1.9} color={gold}/>
  <Limb d="M-21 7H16" color="#c98a4b" width={3.0}/>
  <path d="M-19-17a3 3 0 0 1 2-5a4 4 0 0 1 7 0a2.5 2.5 0 0 1 1 5Z" fill={cream} stroke-width="1"/>
  <Dot x={21.0} y={-1.0}/>
}
