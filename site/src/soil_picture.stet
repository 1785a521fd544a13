// The idea of the app, as a section through the ground: a coin sealed beneath a floor.
pub view SoilPicture() {
  <svg
    viewBox="0 0 420 190"
    role="img"
    aria-label="A floor lies on a layer that holds a coin of AD 271, so the floor and all above it are no earlier than AD 271."
  >
    <rect width="420" height="190" fill="#e6d3b3"/>
    <path d="M0 34 C70 24 130 44 210 36 S350 24 420 34 V190 H0Z" fill="#cdb088"/>
    <path d="M0 70 H420 V190 H0Z" fill="#b38d5f"/>
    <path d="M0 138 C80 128 150 150 240 142 S370 132 420 140 V190 H0Z" fill="#6f5034"/>
    <path d="M0 74 H420" stroke="#f7f0e2" stroke-width="12"/>
    <path d="M0 74 H420" stroke="#a4481f" stroke-width="8" stroke-dasharray="8 2 8 12"/>
    <path d="M0 74 H420" stroke="#3d2f24" stroke-width="8" stroke-dasharray="0 20 8 2"/>
    <path
      d="M92 96 V20 M85 28 L92 19 L99 28"
      fill="none"
      stroke="#3d2f24"
      stroke-width="2"
      stroke-linecap="round"
    />
    <circle cx="92" cy="111" r="13" fill="#f0c24b" stroke="#8a6410" stroke-width="2"/>
    <circle cx="92" cy="111" r="7.5" fill="none" stroke="#8a6410"/>
    <g font-size="14" fill="#2b2018">
      <text x="116" y="116">"A coin of " <tspan font-weight="700">"AD 271"</tspan></text>
      <text x="116" y="59">
        "The floor is no earlier than " <tspan font-weight="700">"AD 271"</tspan>
      </text>
      <text x="116" y="171" fill="#f7f0e2">"What's beneath may be older"</text>
    </g>
  </svg>
}
