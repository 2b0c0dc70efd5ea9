// The queens' faces.
import ../rules/exchange { Queen }
import ../rules/rival { Rival }
import ./brush { Line, Tube, cream, crimson, gold }

pub type Mood = serene | anxious | aghast | smug

// A hairstyle is a thick stroke behind the face, in which each dot is a curl.
table Sitter | gown: Literal | skin: Literal | hair: Literal | hairstyle: Str {
  adelaide   | "#27559c"     | "#dca67c"     | "#4a2a1c"     | "M25 42h0M55 42h0M31 30h18"
  philippa   | "#dd6f8e"     | "#fadcc6"     | "#e39a45"     | "M23 52h0M57 52h0M22 41h0M58 41h0M27 30h0M53 30h0M40 27h0"
  hortensia  | "#9c2338"     | "#a9714b"     | "#e8e6f0"     | "M28 42L23 27M52 42l5-15M30 22h20"
  brunhilde  | "#33243f"     | "#efe0d8"     | "#1f1a26"     | "M26 58V38Q28 27 40 27T54 38V58"
}

table sitter_for(queen: Queen, rival: Rival) -> Sitter {
  :you   | _          => :adelaide
  :rival | :careless  => :philippa
  :rival | :shrewd    => :hortensia
  :rival | :merciless => :brunhilde
}

pub view Cameo(queen: Queen, rival: Rival, mood: Mood) {
  sitter = sitter_for(queen, rival)

  <svg class="cameo" viewBox="0 0 80 80" role="img" aria-label="Looking {mood.name}">
    <g stroke={brush.ink} stroke-width="1.1" stroke-linejoin="round" stroke-linecap="round">
      <Tube d={sitter.hairstyle} color={sitter.hair} width={15.0}/>
      <path fill={sitter.gown} d="M10 82Q12 63 40 62T70 82z"/>
      <Tube
        d="M24 60h0M56 60h0M30 64h0M50 64h0M36 66h0M44 66h0M30 59h20"
        color={cream}
        width={8.0}
      />
      <ellipse fill={sitter.skin} cx="40" cy="44" rx="14" ry="17"/>
      <path fill={sitter.hair} stroke="none" d="M25 40Q25 25 40 25T55 40Q50 32 40 30Q30 32 25 40z"/>
      <path
        fill={gold}
        d="M30 24L27 9l8 6 5-9 5 9 8-6-3 15q-10-3-20 0z"
        transform="rotate({if mood == :aghast { 24 } else { 0 }} 40 40)"
      />
      <Line d="M31 49h0M49 49h0" color="#e2666655" width={6.0}/>
      <Line d="M40 44l-2 6h3" width={0.9}/>
      <Expression mood={mood}/>
    </g>
  </svg>
}

view Expression(mood: Mood) {
  match mood {
    :serene => {
      <Line d="M31 38q3-3 6-1M43 37q3-2 6 1M31 42h6M43 42h6"/>
      <Line d="M34.5 43h0M46.5 43h0" width={2.8}/>
      <Line d="M37 54q3 2 6 0" color={crimson} width={2.0}/>
    }
    :anxious => {
      <Line d="M31 39l6-3M43 36l6 3"/>
      <Line d="M34 43h0M46 43h0" width={3.2}/>
      <Line d="M36 55q2-2 4 0q2-2 4 0" color={crimson} width={1.8}/>
      <path fill="#bfe6fa" stroke-width="0.7" d="M53 35q5 8 0 8t0-8z"/>
    }
    :aghast => {
      <Line d="M30 37l6-3M44 34l6 3"/>
      <Tube d="M34 42h0M46 42h0" color="white" width={5.0}/>
      <Line d="M34 42h0M46 42h0" width={2.0}/>
      <ellipse fill={brush.ink} stroke={crimson} cx="40" cy="55.5" rx="2.6" ry="3.4"/>
    }
    :smug => {
      <Line d="M31 38l6 1M43 37q3-4 6-1M31 43q3 3 6 0M43 43q3 3 6 0"/>
      <Line d="M35 54q6 4 11-2" color={crimson} width={2.0}/>
    }
  }
}
