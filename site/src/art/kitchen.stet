// A teapot and a charcoal burner, each standing on the origin.
import ../rules/tea_set { PotIndex }

pub const burner_height = 52

pub table Enamel | label: Str  | color: Literal {
  blue           | "Blue pot"  | "#2f7fd6"
  red            | "Red pot"   | "#d9432f"
  green          | "Green pot" | "#2a9d62"
}

pub fn enamel_of(pot: PotIndex) -> Enamel { Enamel.all[pot] }

pub view Teapot(color: Literal, is_steaming: Bool) {
  if is_steaming {
    <path
      class="steam"
      d="M58-72q-7-8 0-15t0-15M68-68q-6-7 0-13t0-13"
      fill="none"
      stroke="white"
      stroke-width="3.5"
      stroke-linecap="round"
    />
  }
  <path d="M-26-50q-32-10-28 14q3 16 20 18" fill="none" stroke={color} stroke-width="7"/>
  <path d="M30-12q18-4 20-28q2-16 12-24l-12 1q-8 6-10 18q-2 8-10 8z" fill={color}/>
  <path d="M-24 0q-18-10-14-28q4-16 19-32h38q15 16 19 32q4 18-14 28z" fill={color}/>
  <path d="M24 0q18-10 14-28q-4-16-19-32h-7q24 40-4 60z" opacity="0.16"/>
  <path d="M-19-61q4-15 19-16q15 1 19 16z" fill={color}/>
  <g fill="none" stroke="#fff7e6" stroke-linecap="round">
    <path d="M-20-60h40M-24-1h48" stroke-width="3"/>
    <path d="M-30-26q30 10 60 0" stroke-width="4" stroke-dasharray="0.1 8.6"/>
    <path d="M-17-51q-7 7-10 15" stroke-width="4" opacity="0.45"/>
  </g>
  <circle cy="-80" r="5" fill="#fff7e6"/>
}

pub view CharcoalBurner(is_lit: Bool) {
  <ellipse rx="40" ry="6" opacity="0.25"/>
  if is_lit {
    <ellipse class="glow" cy="-54" rx="54" ry="22" fill="#ff9a2e" opacity="0.8"/>
  }
  for x in [-30, -15, 0, 15, 30] {
    <circle
      cx={x}
      cy="-48"
      r="9"
      fill={if is_lit { "#ff8a24" } else { "#8a3420" }}
      stroke="#2a1a17"
      stroke-width="2"
    />
  }
  <path d="M-44-48h88l-30 26l14 22h-56l14-22z" fill="#8d8a92"/>
  <path d="M-45-48h90M-15-22h30" stroke="#c3c0c6" stroke-width="4" stroke-linecap="round"/>
  <path
    d="M-10 0l4-13h12l4 13zM-22-41h8l-4 7zM-4-41h8l-4 7zM14-41h8l-4 7z"
    fill={if is_lit { "#ffb43c" } else { "#3c2622" }}
  />
}
