// Drawings of the gifts that aren't alive.
import ./brush { Line, Tube, cream, crimson, dark_wood, gold, skin, wood }

pub view Organ() {
  <rect fill={dark_wood} x="7" y="6" width="106" height="44" rx="2"/>
  for pipe in 0..11 {
    x = 11 + pipe * 9
    top = 24 - (pipe - 5).abs() * 3
    <rect fill={gold} x={x} y={top} width="8" height={50 - top} rx="2"/>
    <Line d="M{x + 4} 39v3" width={2.6}/>
  }
  <rect fill={wood} x="6" y="47" width="108" height="27" rx="2"/>
  <rect fill={cream} x="28" y="53" width="64" height="11"/>
  <Line d="M34 54v5M40 54v5M51 54v5M57 54v5M63 54v5M74 54v5M80 54v5M87 54v5" width={2.4}/>
  <Line d="M12 53h10v15H12zM98 53h10v15H98zM46 70h28" color={gold}/>
}

pub view Gondola() {
  <path fill={crimson} d="M52 58V47q6-7 12 0v4H92v-3q6-7 12 0V58z"/>
  <path fill="#292a3d" d="M11 10Q18 52 50 55H110Q138 52 141 18h7Q152 72 110 72H50Q4 70 11 10z"/>
  <Line d="M16 42Q26 61 50 61H110Q134 60 142 42" color={gold} width={2.0}/>
  <Line d="M60 67h0M70 67h0M80 67h0M90 67h0M100 67h0" color={gold} width={2.5}/>
  <Tube d="M147 24h7M147 30h7M147 36h7" color="#dfe5ec" width={2.0}/>
  <path fill="#dfe5ec" d="M141 22Q141 12 132 9Q150 1 154 19z"/>
  <Tube d="M29 12L36 58l2 14" color="#d9a566" width={2.5}/>
  <circle fill={gold} cx="11" cy="10" r="4"/>
}

pub view Harp() {
  for string in 0..10 {
    <Line d="M{26 + string * 8} 17V{100 - string * 8}" color="#7b5a35" width={1.0}/>
  }
  <path fill={wood} d="M106 14l8 6L30 113 16 104z"/>
  <Tube d="M14 14C36 2 50 22 72 20S98 8 110 15" color={gold} width={8.0}/>
  <Tube d="M14 16V108" color={gold} width={8.0}/>
  <Line d="M10 30h8M10 34h8M10 92h8M10 96h8M14 40V86" color="#a67620"/>
  <circle fill={gold} cx="14" cy="13" r="8"/>
  <circle fill={crimson} cx="14" cy="13" r="3"/>
  <rect fill={gold} x="6" y="106" width="29" height="9" rx="3"/>
}

pub view Chandelier() {
  <path fill={gold} d="M46 7H74Q72 18 60 18T46 7z"/>
  for link in 0..4 {
    <ellipse
      fill="none"
      stroke="#8f6516"
      stroke-width="2"
      cx="60"
      cy={23 + link * 8}
      rx="3"
      ry="5"
    />
  }
  <Tube
    d="M14 97C18 114 48 106 60 92C72 106 102 114 106 97M36 97Q46 104 60 88Q74 104 84 97"
    color={gold}
    width={3.0}
  />
  <path fill={gold} d="M60 52c14 10 2 16 3 22c14 10 6 24-3 30c-9-6-17-20-3-30c1-6-11-12 3-22z"/>
  for x in [14, 36, 84, 106] {
    <path fill={cream} d="M{x - 2} 89h5v8h-5zM{x - 5} 97h11"/>
    <path fill="#ff9d2e" stroke="none" d="M{x} 80q6 8 0 9q-5-1 0-9z"/>
  }
  for (x, y) in [(24, 107), (43, 105), (60, 105), (77, 105), (96, 107), (48, 62), (72, 62)] key x {
    <path fill="#d9f3ff" stroke-width="0.9" d="M{x} {y}l3 5-3 5-3-5z"/>
  }
  <Line d="M48 62Q60 52 72 62"/>
}

pub view Tapestry() {
  <path
    d="M12 33H149"
    stroke="#a67620"
    stroke-width="6"
    stroke-linecap="butt"
    stroke-dasharray="1.5 2"
  />
  <rect fill="#8f2738" x="11" y="7" width="138" height="25"/>
  <Line d="M15 11H145V29H15z" color={gold} width={1.0}/>
  for x in [26, 52, 108, 134] {
    <path fill="#7db571" stroke="none" d="M{x} 13l7 11h-6v4h-2v-4h-6z"/>
  }
  <path
    fill={cream}
    stroke="none"
    d="M70 19H82l3-5 8-2-5 3 4 4-5-1-1 5 2 5h-2l-3-4H74l-3 4h-2l1-6-5 3q0-6 5-6z"
  />
  <Line d="M39 17h0M39 24h0M121 17h0M121 24h0" color={gold} width={2.5}/>
  <Tube d="M6 7H154" color={gold} width={2.5}/>
}

pub view Telescope() {
  <Tube d="M60 62L47 113M60 62L73 113M60 44V108M52 94H68" color={wood} width={3.0}/>
  <g transform="rotate(-28 60 42)">
    <rect fill={dark_wood} x="2" y="39" width="12" height="7" rx="1"/>
    <rect fill={gold} x="12" y="37" width="28" height="11" rx="1"/>
    <rect fill="#27477d" x="38" y="34" width="64" height="16" rx="1"/>
    <rect fill={gold} x="100" y="32" width="10" height="20" rx="2"/>
    <Line d="M44 35v14M74 39h0M82 45h0M91 40h0" color={gold} width={2.4}/>
  </g>
  <circle fill={gold} cx="60" cy="54" r="6"/>
  <Line d="M60 54h0" width={3.0}/>
}

pub view Cannon() {
  <Line d="M24 14q-2-8-10-6"/>
  <Line d="M13 8h0" color="#ff8a1e" width={5.0}/>
  <circle fill="#555d6e" cx="11" cy="27" r="5"/>
  <path fill="#555d6e" d="M28 13L106 12V28L30 39C10 40 8 15 28 13z"/>
  <Line d="M32 19L98 17" color="#a2abbd" width={2.5}/>
  <Tube d="M108 11V29M78 13V31" color={gold} width={4.0}/>
  <path fill={crimson} d="M34 32H62V46L16 73H6V65z"/>
  <Tube d="M52 35V71M34 53H70M39 40L65 66M65 40L39 66" color="#d9a566" width={2.0}/>
  <Tube d="M52 34a19 19 0 1 0 .1 0" color={wood} width={4.5}/>
  <circle fill={gold} cx="52" cy="53" r="5"/>
}

pub view IceSwan() {
  <g stroke="#2f6390">
    <ellipse fill="#dfe5ec" cx="62" cy="71" rx="52" ry="4"/>
    <Tube d="M30 60C4 50 36 32 32 17C30 8 20 8 18 16" color="#f0fbff" width={8.0}/>
    <path fill="#a3d6f2" d="M14 15L6 26l14-5z"/>
    <path fill="#f0fbff" d="M29 54Q60 48 92 54L113 45Q108 70 84 70H44Q26 70 22 59"/>
    <path fill="#bfe6fa" d="M42 58Q48 42 98 43q-2 6-10 7q2 5-8 7q0 4-10 6Q50 68 42 58z"/>
    <Line d="M54 55L84 49M56 60l20-4M9 31v2M10 40v2" color="#6db1dc"/>
    <Line d="M21 13h0" color="#2f6390" width={2.8}/>
  </g>
}

pub view Cake() {
  <rect fill="#dfe5ec" x="6" y="71" width="108" height="4" rx="2"/>
  for (left, top, scallops) in [(12, 56, 12), (28, 42, 8), (44, 28, 4), (48, 16, 3)] key top {
    <rect fill="#ef8fa8" x={left} y={top} width={scallops * 8} height="15" rx="1"/>
    <path fill={cream} d="M{left} {top}v4{"q4 6 8 0".repeat(scallops)}v-4z"/>
  }
  <Tube d="M60 11h0M35 39h0M85 39h0M19 53h0M101 53h0" color={crimson} width={5.5}/>
}

pub view Portrait() {
  <rect fill={gold} x="7" y="6" width="66" height="68" rx="3"/>
  <rect fill="#28504a" x="14" y="13" width="52" height="54"/>
  <Tube d="M9 8h0M71 8h0M9 72h0M71 72h0" color={gold} width={6.0}/>
  <path fill={crimson} d="M20 67Q22 52 40 52T60 67z"/>
  <ellipse fill={cream} cx="40" cy="53" rx="14" ry="5"/>
  <ellipse fill="#dcdbe6" cx="40" cy="36" rx="15" ry="12"/>
  <ellipse fill={skin} cx="40" cy="41" rx="9" ry="11"/>
  <path fill={gold} d="M32 27l-2-10 6 4 4-6 4 6 6-4-2 10z"/>
  <Line d="M34 39h4M42 39h4"/>
  <Line d="M37 47q3-2 6 0" color={crimson} width={1.6}/>
}

pub view Clock() {
  <rect fill={wood} x="10" y="36" width="20" height="62"/>
  <path fill={wood} d="M6 39V14Q20 -2 34 14V39zM7 96H33V114H7z"/>
  <circle fill={cream} cx="20" cy="24" r="10"/>
  <Line d="M20 17v7l5 3"/>
  <rect fill="#3d2416" x="14" y="44" width="12" height="46" rx="6"/>
  <Line d="M20 46V78M12 101H28v8H12z" color={gold}/>
  <circle fill={gold} cx="20" cy="80" r="5"/>
}

pub view Cheese() {
  <Line d="M52 24q-4-4 0-8t0-8M61 22q-4-4 0-8t0-7M70 26q-4-4 0-8t0-8" color="#6d8f35" width={1.8}/>
  <path fill="#fde58f" d="M7 53L56 29Q70 32 73 45z"/>
  <path fill="#f6c744" d="M7 53L73 45V71L7 73z"/>
  <Line d="M19 63h0M48 66h0M65 65h0" color="#c98f22" width={6.0}/>
  <Line d="M34 59h0M58 55h0" color="#c98f22" width={9.0}/>
  <Line d="M48 40h5" color="#e3b545" width={4.0}/>
}
